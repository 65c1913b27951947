expect listed([]) == "" and listed(["a"]) == "a" and listed(["a", "b", "c"]) == "a, b and c"
expect capitalized("an even gap") == "An even gap" and capitalized("") == ""
