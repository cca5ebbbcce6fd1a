// A cook lists her burners and pots.
import json
import server/scenarios
import ../samples { home_kitchen, labeled_kitchen }
import ./helpers { crash, new_cook, sign_up, with_server }

test "a cook's kitchen survives a crash" with scenarios {
  with_server(() => {
    expect sign_up("bina").get("/kitchen").status() == 404
    asha = new_cook("asha")
    crash()
    expect asha.get("/kitchen").int_at("pots.1.ml") == 2000
  })
}

test "a kitchen that makes no sense is refused" with scenarios {
  with_server(() => {
    asha = sign_up("asha")
    for (good, bad) in [
      ("right", "Left "),
      ("small pot", "big pot"),
      ("2000", "0"),
      ("left", " "),
    ] {
      expect asha.put("/kitchen", home_kitchen.replace(good, bad)).status() == 400
    }
  })
}

test "a pot has one to ten different kinds, and is never a bowl" with scenarios {
  with_server(() => {
    asha = sign_up("asha")
    ten = List.filled_by(10, at => "kind {at}")
    expect asha.put("/kitchen", labeled_kitchen.replace(`["tawa"]`, json.encode(ten))).status()
      == 200
    expect asha.put("/kitchen", labeled_kitchen).status() == 200
    for kinds in [
      `[]`,
      `["Bowl"]`,
      `["pot","bowl"]`,
      `["tawa","Tawa"]`,
      json.encode(ten + ["pot"]),
    ] {
      refused = asha.put("/kitchen", labeled_kitchen.replace(`["tawa"]`, kinds))
      expect refused.status() == 400 and refused.text_at("field") == "pots[2].kinds"
    }

    saved = asha.get("/kitchen")
    expect saved.json_at("pots.0.kinds") == `["pressure cooker","pot"]`
    expect saved.json_at("pots.1") == `{"name":"patila","ml":4000}`
    expect saved.json_at("pots.2.kinds") == `["tawa"]`
  })
}
