test "a proportion that's exact isn't said to be about that" { expect proportion(1, 8) == "12.5%" }
