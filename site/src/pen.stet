// A pointer for the keyboard.
