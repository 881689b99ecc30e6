// What the scenes share. A scene starts on March 1, 2027, with one admin and a minimum of five.
import calls { Edit, Seen }
import tasks
import test_tabs { BrowserTab, css }
import time { Date }
import server/scenarios {
  Call, Checkpoint, TestClient, anonymous, as_user, becomes_true, checkpoint, last_as_reply,
  set_disk_fault, wait,
}
import ../share/questions { Reasons, WouldReturn }
import ./account
import ./batches { NextBatch }
import ./company { Settings }
import ./departments { Naming }
import ./people
import ./replies { Pick, Progress, Reply, Terms }
import ./reset
import ./roles { Role }
import ./state { Minimum }

// ## People

// The settings in `play` add an admin, who is `signed_in("admin")`.
pub fn signed_in(name: Str) -> TestClient {
  signing_in = Server.account.sign_in("{name}@example.com", "a-password")
  as_user(name).with_login(anonymous().post_call(signing_in))
}

pub fn sign_in_by_form(tab: BrowserTab, name: Str, password: Str) {
  tab.type("Email", "{name}@example.com")
  tab.type("Password", password)
  tab.click("Sign in")
}

// Returns someone whom the admin has invited, and their account's id.
pub fn invited(name: Str, role: Role = :leaver) -> (TestClient, Text) {
  (admin, since) = (signed_in("admin"), checkpoint())
  admin.send(Server.people.invite(name, "{name}@example.com", role))
  anonymous().send(Server.reset.set_password(mailed_code(name, since), "a-password"))
  (signed_in(name), id_of(admin, name))
}

pub fn leaver(name: Str) -> TestClient { invited(name).0 }

pub fn officer(name: Str) -> TestClient { invited(name, :officer).0 }

pub fn id_of(staff: TestClient, name: Str) -> Text {
  everyone = staff.send(Server.people.list())
  copy (everyone.first_where(it => it.email == "{name}@example.com") else panic("not listed")).id
}

// Returns the code in the newest mail to them, which starts with a link that ends in it.
pub fn mailed_code(name: Str, since: Checkpoint) -> Text {
  to_them: Text = "MAIL {name.lower_ascii()}@example.com"
  expect becomes_true(20s, () => not since.outgoing_calls(to_them).is_empty())
  line = copy last_as_reply(since.outgoing_calls(to_them)).body.lines()[0]
  Text(line.cut('#').1 else line)
}

// ## What an admin does

pub fn configure(minimum: Minimum = 5, time_zone: Str = "UTC") {
  admin = signed_in("admin")
  edited =
    Edit.of(admin.send(Server.company.settings()), Settings { minimum, time_zone: Text(time_zone) })
  _ = admin.send(Server.company.change_settings(edited))
}

// The numbers that `add_departments` gives them.
pub const sales = 1
pub const engineering = 2
pub const legal = 3

// Returns the admin.
pub fn add_departments(names: [Str] = ["Sales", "Engineering", "Legal"]) -> TestClient {
  admin = signed_in("admin")
  for name in names { admin.send(Server.departments.add(name)) }
  admin
}

pub fn naming_shown(admin: TestClient, number: Int) -> Seen<Naming> {
  listed = admin.send(Server.departments.list())
  Seen.of(Naming { number, times_renamed: listed[number - 1].times_renamed })
}

pub fn rename_to(admin: TestClient, number: Int, name: Str) {
  admin.send(Server.departments.rename(naming_shown(admin, number), name))
}

// ## What a leaver does

pub fn march(day: Int) -> Date { Date.of(2027, 3, day) else panic("March has no such day") }

pub fn reply_of(
  reasons: Reasons = [:pay],
  would_return: WouldReturn = :yes,
  day: Int = 1,
  department: Int? = none,
) -> Reply {
  pick: Pick = if department is some(number) { :named(number) } else { :rather_not_say }
  Reply { reasons, would_return, earliest_date: march(day), department: pick }
}

pub fn send_reply(author: TestClient, reply: Reply) {
  author.send(Server.replies.send(terms_shown(author), reply))
}

pub fn change_reply(author: TestClient, from: Reply, to: Reply) {
  _ = author.send(Server.replies.change(terms_shown(author), Edit.of(from, to)))
}

// Returns a new leaver, who has sent this reply.
pub fn replied(name: Str, reply: Reply = reply_of()) -> TestClient {
  author = leaver(name)
  send_reply(author, reply)
  author
}

// The same for this many leavers, whom the scene doesn't need again.
pub fn add_replies(count: Size, reply: Reply = reply_of()) {
  people_so_far = signed_in("admin").send(Server.people.list()).size
  for i in 0..count { _ = replied("leaver{people_so_far + i}", reply) }
}

pub fn terms_shown(author: TestClient) -> Seen<Terms> {
  Seen.of(author.send(Server.replies.mine()).terms)
}

pub fn progress(author: TestClient) -> Progress { author.send(Server.replies.mine()).progress }

pub fn offered_to(author: TestClient) -> List<Text> {
  author.send(Server.replies.mine()).departments.map(it => it.name)
}

pub fn fill_in(tab: BrowserTab) {
  for choice in ["Workload", "My manager", "Maybe", "In a month"] { tab.click(choice) }
}

// ## What an officer does

pub fn next_batch_shown(client: TestClient) -> NextBatch { client.send(Server.batches.next()) }

pub fn release_next(client: TestClient) -> Int {
  client.send(Server.batches.release(Seen.of(next_batch_shown(client))))
}

pub fn batch_sizes(client: TestClient) -> List<Size> {
  client.send(Server.batches.released()).map(batch => batch.totals.replies)
}

// Gives the name and size of each part of each batch.
pub fn parts_seen(olga: TestClient) -> List<Text> {
  olga.send(Server.batches.released()).map(batch => {
    batch.parts.map(it => "{it.name} {it.totals.replies}").join(", ")
  })
}

// Releases this, and returns the officer.
//
//   department      replies  pay  manager  workload  yes  maybe  no
//   Sales           6        6    2        0         6    0      0
//   Engineering     5        0    5        0         0    0      5
//   Legal           2        0    0        2         0    2      0
//   Rather not say  3        0    0        3         0    3      0
pub fn mixed_batch() -> TestClient {
  (_, olga) = (add_departments(), officer("olga"))
  add_replies(2, reply_of([:workload], :maybe, department: legal))
  add_replies(5, reply_of([:manager], :no, department: engineering))
  add_replies(4, reply_of([:pay], :yes, department: sales))
  add_replies(3, reply_of([:workload], :maybe))
  add_replies(2, reply_of([:pay, :manager], :yes, department: sales))
  _ = release_next(olga)
  olga
}

pub fn has_size(tab: BrowserTab, selector: Str, percent: Int) -> Bool {
  style = tab.attribute(css(selector), "style") else ""
  style.replace(" ", "").contains(":{percent}%")
}

// ## Races
// A simulation of the whole server tries only a few orders. So a race also chooses who starts
// first, and by how much, on a disk that's slow enough for the second call to arrive before the
// first is saved.

// How long after the first call the second is sent. At each end, they don't overlap.
pub const delays: List<Duration> = [-1s, -10ms, 0s, 10ms, 1s]

pub fn race(racing: [Call], delay: Duration) -> List<scenarios.Reply> {
  set_disk_fault(:slow(20ms))
  outcomes = simulate(only: [], () => tasks.map_index(2, i => {
    wait(if i == 0 { 1s } else { 1s + delay })
    racing[i].send()
  }))

  expect outcomes.all(it => it.status() < 500)
  outcomes
}
