import server/scenarios { Reply }
import ./scenes { TestPost, new_house, new_parish, new_post, office, with_server }

with scenarios

fn send(post: TestPost) -> Reply { office().post("/posts", post.body()) }

fn refusal(post: TestPost) -> Text {
  reply = send(post)
  "{reply.status()} {reply.text_at("code")}"
}

test "the office sees a post with all of its funders" {
  with_server(() => {
    (ashby, barton) = (new_parish("Ashby"), new_parish("Barton"))
    house = new_house(ashby)
    id = new_post(TestPost { parish: ashby, house, shares: [(barton, 10_000.50), (ashby, 20_000)] })

    post = office().get("/posts/{id}")
    expect post.text_at("holder") == "Ann Lee" and post.int_at("house_id") == house
    expect post.json_at("stipend") == "30000.50"
    expect post.json_at("contributions")
      == `[{"parish_id":1,"amount":20000.00},{"parish_id":2,"amount":10000.50}]`
  })
}

test "a post is refused unless real parishes fund it exactly, once each" {
  with_server(() => {
    parish = new_parish("Ashby")
    expect refusal(TestPost { parish, stipend: 100, shares: [(parish, 99.99)] })
      == "422 wrong_total"
    expect refusal(TestPost { parish, shares: [(parish, 5), (parish, 5)] }) == "422 repeated_funder"
    expect refusal(TestPost { parish, shares: [(parish, 0)] }) == "422 empty_contribution"
    expect refusal(TestPost { parish, shares: [(99, 5)] }) == "422 unknown_parish"
    expect send(TestPost { parish, stipend: 5, shares: [(parish, 10), (99, -5)] }).status() == 400

    part_of_a_cent = TestPost { parish, shares: [(parish, 1)] }.body().replace("1.00", "1.001")
    expect office().post("/posts", part_of_a_cent).status() == 400
    expect send(TestPost { parish }).status() == 201
  })
}

test "an occupied post has a parish, and a post's house is its own and in that parish" {
  with_server(() => {
    (ashby, barton) = (new_parish("Ashby"), new_parish("Barton"))
    house = new_house(ashby)
    expect refusal(TestPost { parish: none }) == "422 needs_parish"
    expect refusal(TestPost { parish: 99 }) == "422 unknown_parish"
    expect refusal(TestPost { parish: ashby, house: 99 }) == "422 unknown_house"
    expect refusal(TestPost { parish: barton, house }) == "422 house_elsewhere"
    expect refusal(TestPost { parish: none, holder: none, house }) == "422 house_elsewhere"

    expect send(TestPost { parish: ashby, house }).status() == 201
    expect refusal(TestPost { parish: ashby, house }) == "409 house_taken"
    expect office().delete("/houses/{house}").text_at("code") == "house_taken"
  })
}

test "posts that lack a house or a parish are flagged" {
  with_server(() => {
    parish = new_parish("Ashby")
    housed = new_post(TestPost { parish, house: new_house(parish), shares: [(parish, 7)] })
    unhoused = new_post(TestPost { parish, shares: [(parish, 8)] })
    _ = new_post(TestPost { parish: none, holder: none })

    flagged = office().get("/posts?flagged=true")
    expect flagged.int_at("items.size") == 2 and flagged.int_at("items.0.id") == unhoused
    expect flagged.json_at("items.0.contributions.0.amount") == "8.00"
    expect flagged.json_at("items.0.flags") == `["no_house"]`
    expect flagged.json_at("items.1.flags") == `["no_parish","no_house"]`

    settled = office().get("/posts?flagged=false")
    expect settled.int_at("items.size") == 1 and settled.int_at("items.0.id") == housed
    expect settled.json_at("items.0.flags") == "[]"
    expect office().get("/posts?parish_id={parish}").int_at("items.size") == 2
  })
}

test "a stipend only changes together with its contributions" {
  with_server(() => {
    (parish, _) = (new_parish("Ashby"), new_parish("Barton"))
    id = new_post(TestPost { parish, house: new_house(parish), shares: [(parish, 100)] })
    expect office().patch("/posts/{id}", `{"stipend":110}`).text_at("code") == "wrong_total"

    restated = `{"stipend":110,"contributions":[{"parish_id":2,"amount":110}]}`
    expect office().patch("/posts/{id}", restated).status() == 200
    post = office().get("/posts/{id}")
    expect post.json_at("contributions") == `[{"parish_id":2,"amount":110.00}]`
    expect post.text_at("holder") == "Ann Lee" and post.json_at("flags") == "[]"
  })
}

test "a post has to be vacant before it loses its parish or is abolished" {
  with_server(() => {
    parish = new_parish("Ashby")
    id = new_post(TestPost { parish, shares: [(parish, 100)] })
    expect office().patch("/posts/{id}", `{"parish_id":null}`).text_at("code") == "needs_parish"
    expect office().delete("/posts/{id}").text_at("code") == "post_occupied"

    expect office().patch("/posts/{id}", `{"holder":null}`).json_at("holder") == "null"
    expect office().delete("/posts/{id}").status() == 204
    expect office().get("/posts/{id}").status() == 404
  })
}
