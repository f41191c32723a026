import tasks
import server/scenarios { TestClient, wait }
import ../share/samples { at, between }
import ./arrivals
import ./main { play }
import ./menu
import ./people
import ./scenes/actions {
  cook_with_menu, first_stop, first_ticket, handing_over, order_dish, starting,
}
import ./scenes/users { invited, joined, signed_in }

test "the board goes by start time, and not by who arrives first" with scenarios {
  play(() => {
    (cook, ann, bo) = (cook_with_menu(), joined("ann"), joined("bo"))
    _ = order_dish(ann, "Fries", between("10:00", "10:05"))
    _ = order_dish(bo, "Beef stew", between("10:20", "12:00"))
    board = cook.send(Server.kitchen.board())
    expect board.map(ticket => ticket.driver) == ["bo", "ann"]
    expect board.map(ticket => ticket.meal.start_time()) == [at("09:40"), at("09:54")]
  })
}

test "a dish is started once it's safe to, and is then handed over once" with scenarios {
  play(() => {
    (cook, ann) = (cook_with_menu(), joined("ann"))
    fries = order_dish(ann, "Fries", between("09:15", "09:20"))
    serving = Server.kitchen.hand_over(fries.id)
    wait(3m)
    expect cook.send(starting(fries)) fails e and e.message.starts_with("It's too soon.")
    expect cook.send(serving) fails e and e.message == "That dish hasn't been started yet."

    wait(1m)
    cook.send(starting(fries))
    expect first_ticket(cook).meal.ready_at?.round_down(1m) == at("09:10")
    cook.send(serving)
    expect cook.send(Server.kitchen.board()).is_empty()
    expect cook.send(serving) fails e and e.message == "That order has already been handed over."
  })
}

test "of two cooks who start a dish at once, one is told that it's been started" with scenarios {
  play(() => {
    cooks = [cook_with_menu(), signed_in("admin")]
    stew = order_dish(joined("ann"), "Beef stew", between("10:00", "11:00"))
    replies = tasks.map_index(2, i => cooks[i].post_call(starting(stew)))
    expect replies.count(reply => reply.status() == 200) == 1
    expect replies.count(reply => reply.contains("That dish has already been started.")) == 1
  })
}

test "a driver can't use the kitchen, even for their own order" with scenarios {
  play(() => {
    (_, ann) = (cook_with_menu(), joined("ann"))
    stew = order_dish(ann, "Beef stew", between("10:00", "11:00"))
    expect ann.send(Server.kitchen.board()) fails e and e.kind is :forbidden
    expect ann.send(starting(stew)) fails e and e.kind is :forbidden
    expect ann.send(Server.kitchen.hand_over(stew.id)) fails e and e.kind is :forbidden
    expect ann.send(Server.kitchen.cancel(Seen.of(stew), "No")) fails e and e.kind is :forbidden
  })
}

test "a start is recorded once, even if the server crashes or its disk fails" with scenarios {
  play(() => {
    cook = cook_with_menu()
    stew = order_dish(joined("ann"), "Beef stew", between("10:00", "11:00"))
    same_call = cook.with_header("idempotency-key", "start-the-stew")
    _ = simulate(() => same_call.post_call(starting(stew)))
    recorded = first_ticket(cook).meal.ready_at

    wait(5m)
    same_call.send(starting(stew))
    finish = first_ticket(cook).meal.ready_at
    expect finish is not none and (recorded is none or finish == recorded)
  })
}

test "a cook who is disabled or demoted can do nothing with the orders that they saw"
    with scenarios {
  is_disabled = each(true, false)
  play(() => {
    (admin, (leaver, leaver_id)) = (signed_in("admin"), invited("left", :cook))
    leaver.send(Server.menu.add_samples())
    ann = joined("ann")
    for _ in 0..2 { _ = order_dish(ann, "Beef stew", between("10:00", "11:00")) }
    (stew, stop) = (first_ticket(leaver), first_stop(leaver))
    admin.send(
      if is_disabled {
        Server.people.set_disabled(leaver_id, true)
      } else {
        Server.people.set_role(leaver_id, :driver)
      }
    )

    statuses = [
      leaver.post_call(Server.kitchen.board()).status(),
      leaver.post_call(starting(stew)).status(),
      leaver.post_call(Server.kitchen.hand_over(stew.id)).status(),
      leaver.post_call(Server.kitchen.whole_stops()).status(),
      leaver.post_call(handing_over(stop)).status(),
      leaver.post_call(Server.kitchen.cancel(Seen.of(stew), "No")).status(),
      leaver.post_call(Server.arrivals.set_arrived(stew.id, true)).status(),
    ]
    expect statuses == if is_disabled { [401; 7] } else { [403, 403, 403, 403, 403, 403, 404] }
    expect first_ticket(admin) == stew
  })
}
