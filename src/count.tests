test "a count may reach the largest size" { expect plus((1 << 56) - 3, 3) == 1 << 56 }
