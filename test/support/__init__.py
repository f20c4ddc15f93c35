"""What the scripts in test/ and slow/ share. It uses no code of the program's, or of the old book's."""
