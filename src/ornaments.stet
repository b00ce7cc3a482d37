// Tells a melody's ornaments from its tune.
