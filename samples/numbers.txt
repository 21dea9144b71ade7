# There's one straw of Northstar, and three of Ranger.
bull NL:Tjerk
bull CA:Northstar 1
bull US:Ranger 3

cow CA:Daisy
cow CA:Clover
