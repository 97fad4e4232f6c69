import ./helpers { row }

test "true equations are right" {
  text = each("2+2=4", "0=0", "12=3×4", "7−7=0", "0/5=0", "99×9=891", "8/2=1+3")
  expect judge(row(text)) == :right
}

test "× and / come first, and otherwise the order is left to right" {
  expect judge(row(each("2+3×4=14", "9−3−2=4", "9−3+2=8", "8/4/2=1", "8/4×2=4"))) == :right
  expect judge(row(each("2+3×4=20", "9−3−2=8", "9−3+2=4", "8/4/2=4", "8/4×2=1"))) == :wrong
}

test "chains, leading zeros, fractions and negative steps are arguable if they balance" {
  text = each("5=5=5", "05+3=8", "1−1=00", "3/2×4=6", "1/2=3/6", "2−5+7=4", "1−3=2−4")
  expect judge(row(text)) == :arguable
}

test "a remainder isn't dropped, and a broken row is neither right nor wrong" {
  text = each("7/2=3", "3−5=0", "5=5=6", "1/0=0", "0/0=0/0", "1+2−3", "", "=", "1+=1", "−1=−1")
  expect judge(row(text)) == :nonsense
}

test "agrees with the machine's arithmetic" (a: u8, b: u8, c: u8) {
  (x, y, z) = (Int(a), Int(b), Int(c))
  expect whole_value(row("{x}+{y}×{z}")) == x + y * z
  expect whole_value(row("{x}−{y}+{z}")) == if x >= y { some(x - y + z) } else { none }
  expect whole_value(row("{x}/{y}")) == if y > 0 and x % y == 0 { some(x / y) } else { none }
  expect judge(row("{x}+{y}={z}")) == if x + y == z { Verdict.right } else { Verdict.wrong }
}
