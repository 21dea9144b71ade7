import ./messages { Fragment }

fn numbered(inquiry: Int) -> Message { :fragment(Fragment { inquiry, answers: Map() }) }

// Sends a hundred numbered messages, and returns their numbers in the order that they arrive.
fn arrivals(loss: Percent, repeats: Percent) -> List<Int> {
  var network = Network(1, loss, repeats), numbers = List<Int>()
  for number in 0..100 { _ = network.send(numbered(number), 0s) }
  while network.deliver_by(1s) is some(delivery) {
    if delivery.message is :fragment(fragment) { numbers.push(fragment.inquiry) }
  }

  numbers
}

test "a sound network delivers each message once, in any order" {
  expect arrivals(0, 0).sorted() == List.filled_by(100, number => number)
  expect not arrivals(0, 0).is_sorted()
}

test "messages are lost and repeated as often as asked" {
  expect arrivals(100, 0).is_empty() and arrivals(0, 100).size == 200
  expect 60 <= arrivals(30, 0).size <= 80
}

test "a message waits for its time" {
  var network = Network(1, 0, 0)
  expect network.send(numbered(1), 1s)
  expect network.deliver_by(1009ms) is none
  expect network.deliver_by(1100ms) is not none
}
