Look outside.