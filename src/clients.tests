test "a watcher that falls too far behind is told so, and gets nothing after the gap" {
  var all = Clients.new(), tx = Tx.for_test()
  slow = all.join()
  quick = all.join()
  deaf = all.join()
  all.watch(slow)
  all.watch(quick)

  line = "x".repeat(1 << 20)
  for _ in 0..6 {
    all.announce(edit tx, line)
    expect all.take_mail(quick)
      == Mail { text: "* {line}\n", next: :read_request, is_watching: true }
  }

  all.send(edit tx, slow, "OK\n")
  mail = all.take_mail(slow)
  expect mail.text == "* {line}\n".repeat(4) + "ERR too_slow\n" and mail.next is :close
  expect not all.has_mail(deaf)
}
