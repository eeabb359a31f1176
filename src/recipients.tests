import keys
import server/scenarios
import ./scenes {
  add_agent, add_recipient, add_sender, details_in, ids_in, named, refusal, save_recipient,
  with_server,
}

with scenarios, Keys, keys.KeyChecks = scenes.test_keys()

test "an entry is kept exactly as it was typed" {
  with_server(() => {
    ann = add_sender("ann")
    typed = `{"name":{"given_names":"JOSÉ  luis","first_surname":"de la Peña"},"destination":{"deposit_reference":"0021 80"}}`
    id = ann.post("/recipients", "\{\"details\":{typed}}").int_at("id")
    expect ann.get("/recipients/{id}").json_at("details") == typed
  })
}

test "an entry needs a name and exactly one destination" {
  with_server(() => {
    ann = add_sender("ann")
    name = `"name":{"given_names":"Ana","first_surname":"Paz"}`
    for fields in [
      name,
      name + `,"destination":{}`,
      name + `,"destination":{"pickup_location":" "}`,
      name + `,"destination":{"pickup_location":"León\nSilao"}`,
      name + `,"destination":{"pickup_location":"León","deposit_reference":"1"}`,
      `"name":{"given_names":"Ana"},"destination":{"pickup_location":"León"}`,
    ] {
      expect ann.post("/recipients", "\{\"details\":\{{fields}}}").status() == 400
    }
  })
}

test "a sender sees only their own entries, and an agent sees everyone's but has none" {
  with_server(() => {
    (ann, bo, gus) = (add_sender("ann"), add_sender("bo"), add_agent("gus"))
    (anns, bos) = (add_recipient(ann, named("Rosa")), add_recipient(bo, named("Rosa")))
    expect bo.get("/recipients/{anns}").status() == 404
    expect bo.get("/recipients").int_at("items.size") == 1
    expect bo.get("/recipients?sender_id=2").int_at("items.size") == 0
    expect gus.get("/recipients").int_at("items.size") == 2
    expect gus.get("/recipients?sender_id=3").int_at("items.0.id") == bos
    expect details_in(gus.get("/recipients/{anns}")) == named("Rosa")
    expect save_recipient(gus, named("Rosa")).status() == 403
  })
}

test "an idempotency key stands for one body, and only for the sender who used it" {
  with_server(() => {
    bo = add_sender("bo").with_header("idempotency-key", "k")
    bos = add_recipient(bo, named("Rosa"))
    expect refusal(save_recipient(bo, named("Eva"))) == "key_reused"

    ann = add_sender("ann").with_header("idempotency-key", "k")
    anns = save_recipient(ann, named("Rosa"))
    expect anns.status() == 201 and anns.int_at("id") != bos
    expect ids_in(ann.get("/recipients")) == [anns.int_at("id")]
    expect ids_in(bo.get("/recipients")) == [bos]
  })
}
