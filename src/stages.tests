import ./entries { Rejection }

fn is_picked(path: Str, stages: [Stage]) -> Bool {
  rejection = Rejection { number: 1, path: path.bytes, reason: :missing_owner }
  not covered([:rejected(rejection)], stages).is_empty()
}

test "a stage covers its own path and what's below it, however that goes on" {
  stage: Stage = each("/opt/mail", "/opt/mail/")
  expect is_picked(each("/opt/mail", "/opt/mail/", "/opt/mail/a/b", "/opt/mail/../x"), [stage])
}

test "a stage doesn't cover a longer name, a parent or another spelling" {
  path = each("/opt/mailer", "/opt/mai", "/opt", "", "/opt//mail", "/x/opt/mail", "/opt/Mail")
  expect not is_picked(path, ["/opt/mail", "/srv"])
}

expect is_picked(each("", "-r", "/a"), [])
