import ../rules/sketches { sketch, spot }

expect describe(Heap(sketch([" o o", ". . ."])), spot(1, 1))
  == "This packed gravel bears 200 N, and its limit is 4,500 N."

expect describe(Heap(sketch(["o"])), spot(4, 0)) is none

expect verdict(95).contains("the tunnel stands") and verdict(94).contains("came down")
expect verdict(70).contains("came down") and verdict(69).contains("a ruin")
