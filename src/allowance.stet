// Limits how often someone can do what emails other people.
