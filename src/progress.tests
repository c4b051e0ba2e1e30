const ann = Reader { name: "ann", position: 70 }
const bob = Reader { name: "bob", position: 30 }
const eve = Reader { name: "eve", position: 30 }

test "the slowest reader or the first unexpired record ends the finished stretch" {
  expect finished_end(100, [ann, bob]) == 30
  expect finished_end(20, [ann, bob]) == 20
  expect finished_end(100, []) == 100
}

test "slow readers are listed slowest first, and a tie hides nobody" {
  expect slow_readers(100, [ann, bob, eve]) == [bob, eve, ann]
}

test "a reader that has read all the expired records isn't slow" {
  expect slow_readers(70, [ann, bob]) == [bob]
  expect slow_readers(30, [ann, bob]).is_empty()
}
