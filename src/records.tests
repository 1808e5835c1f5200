import tasks
import server/scenarios { anonymous, kill, start }
import ./scenes { add_record, admin, post_record, with_server }

with scenarios

test "an id is used once, however it's spelled, even after a crash" {
  with_server(() => {
    ada = admin()
    add_record(ada, "HR-7")
    kill()
    start([])
    for id in ["HR-7", "hr-7", " HR-7 "] {
      expect post_record(ada, id, "2030-01-01").text_at("error") == "id_taken"
    }
  })
}

test "a record needs a sign-in, an id and a real date" {
  with_server(() => {
    ada = admin()
    expect post_record(anonymous(), "A", "2027-02-01").status() == 401
    expect post_record(ada, " ", "2027-02-01").text_at("field") == "id"
    expect post_record(ada, "A", "2027-02-30").text_at("field") == "due"
  })
}

test "when two people add the same id, only one succeeds" {
  with_server(() => {
    ada = admin()
    statuses = simulate(
      only: [],
      () => tasks.map_index(2, _ => post_record(ada, "A", "2027-02-01").status()),
    )
    expect statuses.sorted() == [201, 409]
  })
}
