// Takes one person's account through generated steps, beside a plain model of it. Unlike the
// request search, this reads their mail, so it can set a password.
import calls
import server/scenarios { TestClient, anonymous, checkpoint, kill, start, wait }
import ./account
import ./main { play }
import ./people
import ./reset
import ./roles { Role }
import ./scenes/users { id_of, mailed_code, signed_in }

type Step =
  | invite(Role)
  | withdraw
  | set_role(Role)
  | disable
  | enable
  | ask_for_link
  | use_newest_link
  | use_first_link
  | restart

type Steps = List<Step> where it.size <= 12
type Standing = stranger | invitee | member

data Model {
  id: Text = "",
  standing: Standing = :stranger,
  role: Role = :driver,
  is_disabled: Bool = false,
  codes: List<Text> = [],  // every one that Ann has been mailed
  working_code: Text? = none,
}

test "an account agrees with its model, whatever is done to it" (has_accepted: Bool, steps: Steps)
    with scenarios {
  set_time_limit(5m)
  first_steps: List<Step> = if has_accepted { [:use_newest_link, :ask_for_link] } else { [] }
  invite_and_follow(first_steps + steps)
}

test "a link only works if nothing has ended it since it was mailed" with scenarios {
  set_time_limit(5m)
  first_steps: List<Step> = if each(true, false) { [:use_newest_link, :ask_for_link] } else { [] }
  step: Step = each(:invite(:cook), :withdraw, :set_role(:cook), :disable, :ask_for_link, :restart)
  invite_and_follow(first_steps + [step, :enable, :use_first_link, :use_newest_link])
}

fn invite_and_follow(steps: [Step]) {
  play(() => {
    admin = signed_in("admin")
    var model = Model {}
    model.take_step(admin, :invite(:driver))
    for step in steps {
      model.take_step(admin, step)
      model.expect_listed(admin)
    }
  })
}

fn is_saved(client: TestClient, call: calls.ExportCall<()>) -> Bool {
  status = client.post_call(call).status()
  expect status < 500
  status == 200
}

fn Model.take_step(edit self, admin: TestClient, step: Step) {
  exists = @standing is not :stranger
  match step {
    :invite(role) => @invite(admin, role)
    :withdraw => {
      expect is_saved(admin, Server.people.withdraw(@id)) == (@standing is :invitee)
      if @standing is :invitee { self = Model { id: @id, codes: @codes } }
    }
    :set_role(role) => {
      expect is_saved(admin, Server.people.set_role(@id, role)) == exists
      @role = role
    }
    :disable | :enable => {
      expect is_saved(admin, Server.people.set_disabled(@id, step is :disable)) == exists
      @is_disabled = exists and step is :disable
      if @is_disabled { @working_code = none }
    }
    :ask_for_link => @ask_for_link()
    :use_newest_link => @use_link(@codes.size - 1)
    :use_first_link => @use_link(0)
    :restart => {
      kill()
      start([])
    }
  }
}

fn Model.invite(edit self, admin: TestClient, role: Role) {
  (since, is_allowed) = (checkpoint(), @standing is not :member and not @is_disabled)
  expect is_saved(admin, Server.people.invite("Ann", "ann@example.com", role)) == is_allowed
  if not is_allowed { return }
  self = Model { ..self, id: id_of(admin, "ann"), standing: :invitee, role }
  @receive(mailed_code("ann", since))
}

fn Model.ask_for_link(edit self) {
  wait(11m)  // At most one is sent every ten minutes.
  since = checkpoint()
  anonymous().send(Server.reset.send_link("ann@example.com"))
  has_lapsed = @standing is :invitee and @working_code is none  // Disabling ends an invitation.
  if @standing is :stranger or @is_disabled or has_lapsed {
    wait(20s)
    expect since.outgoing_calls("MAIL").is_empty()
  } else {
    @receive(mailed_code("ann", since))
  }
}

fn Model.receive(edit self, code: Str) {
  @codes.push(code)
  @working_code = code
}

fn Model.use_link(edit self, index: Int) {
  (code, password) = (copy @codes[index], "blue-kenworth-{index}")
  works = @working_code == code
  expect is_saved(anonymous(), Server.reset.set_password(code, password)) == works
  if not works { return }
  expect anonymous().post_call(Server.account.sign_in("ann@example.com", password)).status() == 200
  @standing = :member
  @working_code = none
}

fn Model.expect_listed(self, admin: TestClient) {
  listed = admin.send(Server.people.list()).filter(person => person.email == "ann@example.com")
  expect listed.size == if @standing is :stranger { 0 } else { 1 }
  for ann in listed {
    expect ann.name == "Ann" and ann.role == @role and ann.is_disabled == @is_disabled
    expect ann.is_invited == (@standing is :invitee)
  }
}
