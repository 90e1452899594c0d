!)3