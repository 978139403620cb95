expect list_words(0, 9) == 0 and list_words(3, 16) == 1 and list_words(3, 17) == 2
expect list_words(64, 5) == 5 and list_words(65, 5) == 10
