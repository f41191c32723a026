// An older release could leave a stop partly checked in. Today's server can't, so a fake one sends
// it.
import test_server { TestRequest, TestResponse, text_response }
import test_tabs { css, open_tab }

// Ann has two orders of fries for 10:00–10:10, and these are checked in.
type FakeDiner { checked_in: List<Int> }

FakeDiner is Server {
  fn handle(edit self, request: TestRequest) -> TestResponse? {
    body: Text = match request.path.cut('?').0 {
      "/_calls/account/my_name" => `"Ann"`
      "/_calls/account/is_cook" => "false"
      "/_calls/diner/clock" => `{"now": "2027-03-01T09:05:00Z", "zone": "UTC"}`
      "/_calls/diner/details" => `{"name": "Rosie's", "zone": "UTC", "stove_limit": null}`
      "/_calls/orders/open" => "[{@ticket(1)}, {@ticket(2)}]"
      "/_calls/orders/past" => "[]"
      "/_calls/room/on_stove" => `{"limit": null, "this_minute": 30064865, "others": [], "own": []}`
      else => return none
    }

    TestResponse { ..text_response(200, body), headers: [("content-type", "application/json")] }
  }
}

fn FakeDiner.ticket(self, id: Int) -> Text {
  arrived_at = if @checked_in.has(id) { `"2027-03-01T09:00:00Z"` } else { "null" }
  """
    \{
      "id": "{id}", "driver": "Ann", "note": "", "former_window": null, "ending": null,
      "meal": \{
        "dish": \{
          "name": "Fries", "description": "", "picture": "fries", "price": 4.00,
          "cook_minutes": 6, "keep_minutes": 10
        },
        "window": \{"earliest": "2027-03-01T10:00:00Z", "latest": "2027-03-01T10:10:00Z"},
        "arrived_at": {arrived_at}, "ready_at": null, "booked_start": null
      }
    }
    """
}

test "a driver has only pulled in if every order at their stop is checked in"
    with test_tabs, Server = FakeDiner { checked_in: [] } {
  checked_in: List<Int> = each([], [1], [2], [1, 2])
  Server.checked_in = checked_in
  tab = open_tab("/orders")
  if checked_in.size == 2 {
    expect tab.texts(css(".road-sign")) == ["You've pulled in 9:00 AM $8.00 to pay"]
    expect tab.is_visible("I'm not here yet")
  } else {
    expect tab.texts(css(".road-sign")) == ["Arriving 10:00 AM – 10:10 AM $8.00 to pay"]
    expect tab.is_visible("I'm here")
  }
}
