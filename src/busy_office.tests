// What happens to a long write, and to the others, while clerks keep writing. A slow database
// stands in for a large diocese, which slow/busy_office.py has.
import tasks
import server/scenarios { Reply, TestClient, set_peer, wait }
import ./scenes {
  TestPost, ashby, balances, bill, colby, divide_ashby, east, enact_with, fingerprint_of, new_clerk,
  new_post, office, outcome, pay, raise_by, scheme_body, set_up_diocese, with_server,
}

with scenarios

type LongWrite = enactment | rise | billing

// None of these changes the plan for Ashby's division, though some change rows that it's made from.
type Chore =
  | new_holder_outside
  | new_holder_inside
  | new_funding_outside
  | payment_outside
  | payment_by_successor
  | rename_parish
  | rename_church
  | add_house
  | add_draft

// Returns the division's fingerprint. Post 2 is Colby's alone.
fn set_up() -> Text {
  set_up_diocese()
  _ = new_post(TestPost { parish: colby, shares: [(colby, 100)] })
  fingerprint_of(divide_ashby())
}

fn LongWrite.send(self, fingerprint: Str) -> Reply {
  match self {
    :enactment => enact_with(1, fingerprint)
    :rise => raise_by(3)
    :billing => bill("2027-01")
  }
}

fn Chore.send(self, clerk: TestClient, turn: Int) -> Reply {
  (holder, name) = ("\{\"holder\":\"Priest {turn}\"}", "\{\"name\":\"Name {turn}\"}")
  payment = `{"amount":1,"reference":"Cash"}`
  match self {
    :new_holder_outside => clerk.patch("/posts/2", holder)
    :new_holder_inside => clerk.patch("/posts/1", holder)
    :new_funding_outside =>
      clerk.patch("/posts/2", TestPost { parish: colby, shares: [(east, 200)] }.body())
    :payment_outside => clerk.post("/parishes/{colby}/payments", payment)
    :payment_by_successor => clerk.post("/parishes/{east}/payments", payment)
    :rename_parish => clerk.patch("/parishes/{east}", name)
    :rename_church => clerk.patch("/churches/1", name)
    :add_house => clerk.post("/houses", `{"parish_id":2,"address":"The Rectory"}`)
    :add_draft => clerk.post("/schemes", scheme_body([ashby], []))
  }
}

// Reads that overlap have the server open its connections now, so that no write's time has that in
// it.
fn slow_down() {
  set_peer("sql", :slow(300ms))
  _ = tasks.map_index(12, _ => office().get("/posts").status())
}

fn time_to(send: fn() -> Reply) -> Duration {
  started = Clock.monotonic()
  expect outcome(send()) == "ok"
  Clock.monotonic() - started
}

test "a long write waits only for the writes ahead of it, and neither it nor they are refused" {
  set_time_limit(5m)
  (long, chore) = (each(LongWrite.all), each(Chore.all))
  var alone = 0s
  with_server(() => {
    fingerprint = set_up()
    slow_down()
    alone = time_to(() => long.send(fingerprint))
  })

  with_server(() => {
    (fingerprint, clerks) = (set_up(), [new_clerk(), new_clerk()])
    slow_down()
    one_chore = time_to(() => chore.send(clerks[0], 0))

    // Both clerks keep at it for longer than the long write is allowed.
    allowed = alone + one_chore * clerks.size
    until = Clock.monotonic() + allowed * 2
    (took, _) = tasks.all(
      () => {
        wait(1s)
        time_to(() => long.send(fingerprint))
      },
      () => tasks.map_index(2, i => {
        var turn = 0
        while Clock.monotonic() < until {
          turn += 1
          expect outcome(chore.send(clerks[i], 2 * turn + i)) == "ok"
        }
      }),
    )

    expect took <= allowed
  })
}

// There are more of them than the server has connections, and the last waits for over 30 s.
test "a crowd of writes behind a long one are all saved, and hold up no read" {
  set_time_limit(120s)
  long = each(LongWrite.all)
  with_server(() => {
    (fingerprint, clerks) = (set_up(), List.filled_by(30, _ => new_clerk().with_timeout(5m)))
    slow_down()
    alone = time_to(() => office().get("/posts"))
    (_, waits, reading) = tasks.all(
      () => time_to(() => long.send(fingerprint)),
      () => tasks.map_index(clerks.size, i => {
        wait(500ms)
        time_to(() => Chore.new_holder_outside.send(clerks[i], i))
      }),
      () => {
        wait(5s)
        time_to(() => office().get("/posts"))
      },
    )

    expect waits.any(took => took > 30s) and reading <= alone * 2
  })
}

test "payments from different parishes don't wait for each other, and one parish's all count" {
  set_time_limit(120s)
  with_server(() => {
    (_, clerks) = (set_up(), List.filled_by(4, _ => new_clerk()))
    slow_down()
    pay = `{"amount":1,"reference":"Cash"}`
    alone = time_to(() => clerks[0].post("/parishes/{ashby}/payments", pay))
    times =
      tasks.map_index(4, i => time_to(() => clerks[i].post("/parishes/{i + 1}/payments", pay)))
    expect times.all(took => took < alone * 2)

    _ = tasks.map_index(4, i => time_to(() => clerks[i].post("/parishes/{colby}/payments", pay)))
    expect balances() == [-2, -1, -1, -5]
  })
}

test "writes whose bodies are slow to arrive hold up no other" {
  with_server(() => {
    (_, clerk) = (set_up(), new_clerk().with_slow_body(20s))
    (_, took) = tasks.all(
      () => tasks.map_index(20, i => time_to(() => Chore.rename_parish.send(clerk, i))),
      () => {
        wait(1s)
        time_to(() => raise_by(3))
      },
    )

    expect took < 1s
  })
}
