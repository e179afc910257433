
385441112 18143 27 2 4846
