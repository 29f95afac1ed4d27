// Reads the text of an atmospheric reaction mechanism.
