
559980748 6775 13 2 5136
