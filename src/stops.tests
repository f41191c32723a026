import server/scenarios { Reply, TestClient, anonymous, as_user, checkpoint }
import ../share/timing { between }
import ./account { joined, mailed_code }
import ./kitchen { starting }
import ./main { play, wait_until }
import ./menu { cook_with_menu }
import ./orders { order_dish }
import ./tickets { Ticket }

pub data Supper { cook: TestClient, ann: TestClient, stew: Ticket, burger: Ticket, fries: Ticket }

// At 9:00, Ann orders three dishes for 10:00 to 10:10.
pub fn order_supper() -> Supper {
  (cook, ann, window) = (cook_with_menu(), joined("Ann"), between("10:00", "10:10"))
  stew = order_dish(ann, "Beef stew", window)
  burger = order_dish(ann, "Cheeseburger", window)
  Supper { cook, ann, stew, burger, fries: order_dish(ann, "Fries", window) }
}

// Starts her three dishes so that all are ready at 10:00, and any others at the times given.
pub fn Supper.start_cooking(self, others: [(Text, Ticket)] = []) {
  var starts: List<(Text, Ticket)> = [("09:20", @stew), ("09:48", @burger), ("09:54", @fries)]
  starts.extend(others)
  for (time, ticket) in starts.sorted_by(it => it.0[..]) {
    wait_until(time)
    @cook.send(starting(ticket))
  }
}

pub fn cooked_supper() -> Supper {
  supper = order_supper()
  supper.start_cooking()
  supper
}

pub fn Supper.order_chili(self) -> Ticket {
  order_dish(@ann, "Three-bean chili", between("11:00", "12:00"))
}

// Another driver, who is also named Ann.
pub fn namesake() -> TestClient {
  since = checkpoint()
  _ = join_as_namesake(none)
  as_user("other").with_login(join_as_namesake(mailed_code("other", since)))
}

fn join_as_namesake(code: Text?) -> Reply {
  anonymous().post_call(Server.account.join("Ann", "other@example.com", "a-password", code))
}

test "a stop is one driver's orders for exactly one window, in the order that they were placed"
    with scenarios {
  play(() => {
    (cook, ann, other, window) =
      (cook_with_menu(), joined("Ann"), namesake(), between("10:00", "10:10"))
    expect cook.send(Server.kitchen.whole_stops()).is_empty()
    for name in ["Fries", "Beef stew", "Fries"] { _ = order_dish(ann, name, window) }
    for name in ["Eggs and toast", "Cheeseburger"] { _ = order_dish(other, name, window) }
    _ = order_dish(ann, "Cheeseburger", between("10:00", "10:09"))
    _ = order_dish(ann, "Cheeseburger", between("10:01", "10:10"))

    found = cook.send(Server.kitchen.whole_stops()).sorted_by(stop => stop.orders.size)
    expect found.map(stop => "{stop.driver}: {stop.orders.map(it => it.dish.name).join(", ")}")
      == ["Ann: Eggs and toast, Cheeseburger", "Ann: Fries, Beef stew, Fries"]
    expect found.map(stop => stop.total) == [16.75, 19.50]
    expect ann.send(Server.kitchen.whole_stops()) fails e and e.kind is :forbidden
  })
}
