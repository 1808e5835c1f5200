
2826526508 9069 19 2 5590
