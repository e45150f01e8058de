// What happens to a set when one of its copies is sold, goes missing or is corrected.
import json
import keys { KeyChecks }
import server/scenarios
import ./scene {
  Plan, add_edition, add_member, add_work, correct, offer_set, open_shop, stock, test_keys,
  with_server,
}

with scenarios
with Keys, KeyChecks = test_keys()

type Loss = sold | removed | missing | other_volume | other_edition

test "each kind of loss is repaired as the seller chose" {
  with_server(() => {
    ann = add_member("ann")
    for loss in Loss.all {
      for (on_loss, has_spare, label, status) in [
        ("fill_or_relabel", true, "complete", "available"),
        ("fill_or_relabel", false, "incomplete", "available"),
        ("fill_or_withdraw", true, "complete", "available"),
        ("fill_or_withdraw", false, "incomplete", "withdrawn"),
        ("relabel", true, "incomplete", "available"),
        ("withdraw", true, "incomplete", "withdrawn"),
      ] {
        work = add_work("{loss} {on_loss} {has_spare}")
        (edition, reprint) = (add_edition(work, 2), add_edition(work, 2, "Reprint"))
        (first, second) = (stock(ann, edition, 1), stock(ann, edition, 2))
        set = offer_set(ann, edition, [first, second], Plan { on_loss }).int_at("id")
        if has_spare { _ = stock(ann, edition, 2, "fair") }

        path = "/copies/{second}"
        _ = match loss {
          :sold => ann.post("{path}/sale", "")
          :removed => ann.delete(path)
          :missing => ann.patch(path, `{"is_missing":true}`)
          :other_volume => ann.patch(path, `{"volume":1}`)
          :other_edition => ann.patch(path, "\{\"edition_id\":{reprint}}")
        }

        repaired = ann.get("/sets/{set}")
        expect (repaired.text_at("label"), repaired.text_at("status")) == (label, status)
        expect repaired.text_at("condition") == if label == "complete" { "fair" } else { "good" }
      }
    }
  })
}

test "a gap is filled by the seller's best loose copy of that volume and edition" {
  with_server(() => {
    (ann, bo, emma) = (add_member("ann"), add_member("bo"), add_work("Emma"))
    (edition, reprint) = (add_edition(emma, 2), add_edition(emma, 2, "Reprint"))
    second = stock(ann, edition, 2)
    set = offer_set(ann, edition, [stock(ann, edition, 1), second]).int_at("id")
    _ = (
      stock(bo, edition, 2, "fine"),
      stock(ann, reprint, 2, "fine"),
      stock(ann, edition, 1, "fine"),
    )
    _ = offer_set(ann, edition, [stock(ann, edition, 2, "fine")])
    correct(ann, stock(ann, edition, 2, "fine"), `{"is_missing":true}`)
    spares = ["poor", "very_good", "very_good"].map(condition => stock(ann, edition, 2, condition))

    _ = ann.post("/copies/{second}/sale", "")
    expect ann.get("/sets/{set}").int_at("copies.1.id") == spares[1]
  })
}

test "a copy whose condition is corrected stays, and the set's condition follows" {
  with_server(() => {
    (ann, edition) = (add_member("ann"), add_edition(add_work("Emma"), 2))
    ids = [stock(ann, edition, 1), stock(ann, edition, 2)]
    set = offer_set(ann, edition, ids, Plan { on_loss: "withdraw" }).int_at("id")
    expect ann.patch("/copies/{ids[0]}", `{"condition":"poor"}`).int_at("set_id") == set
    shown = ann.get("/sets/{set}")
    expect shown.text_at("condition") == "poor" and shown.text_at("status") == "available"
  })
}

test "a copy that turns out to be a volume that its set lacks stays as that volume" {
  with_server(() => {
    (ann, edition) = (add_member("ann"), add_edition(add_work("Emma"), 3))
    ids = [stock(ann, edition, 1), stock(ann, edition, 2)]
    set = offer_set(ann, edition, ids).int_at("id")
    expect ann.patch("/copies/{ids[1]}", `{"volume":3}`).int_at("set_id") == set
    expect ann.get("/sets/{set}").json_at("missing_volumes") == "[2]"
  })
}

test "a set that loses its last copy is withdrawn, whatever the seller chose" {
  with_server(() => {
    (ann, edition) = (add_member("ann"), add_edition(add_work("Emma"), 3))
    only = stock(ann, edition, 1)
    set = offer_set(ann, edition, [only], Plan { on_loss: "relabel" }).int_at("id")
    _ = ann.post("/copies/{only}/sale", "")
    shown = ann.get("/sets/{set}")
    expect shown.text_at("status") == "withdrawn" and shown.json_at("condition") == "null"
  })
}

test "two swapped volume numbers can be corrected as README.md says" {
  on_loss = each("fill_or_relabel", "fill_or_withdraw", "relabel", "withdraw")
  with_server(() => {
    shop = open_shop(Plan { on_loss })
    _ = shop.change(`{"is_listed":false}`)
    shop.correct(1, `{"volume":2}`)
    shop.correct(2, `{"volume":1}`)
    listed = shop.change(json.object().put("copy_ids", shop.copies).put("is_listed", true).finish())
    expect listed.text_at("status") == "available" and listed.text_at("label") == "complete"
  })
}
