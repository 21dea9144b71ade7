# Bulls and cows from holstein.txt, to try with each other.
bull NL:Tjerk
bull CA:Northstar
bull US:Ranger

cow CA:Clover
cow CA:Daisy
