
166229067 23873 42 2 5218
