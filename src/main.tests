// Tests of the whole server, which find each route by themselves.
import server/access_test { Customer }
import server/request_search
import server/scenarios
import ./bodies { ScopeBody, SettingsBody, pin, span }
import ./clients { id_of, logged_in, sign_up, with_server }
import ./drawing { days_ago }
import ./studio { open_studio }

// Makes one customer, and sends each route that can't be guessed a request that works.
fn set_up_customer(name: Str) -> Customer {
  (customer, spare) = (sign_up(name), logged_in(name))
  studio = open_studio(4, 1, name)
  studio.add("a", days_ago(1), "##~.")
  _ = studio.publish(id_of(customer), pins: [pin("a", 0)])
  studio.add("b", days_ago(9), "####")
  settings = SettingsBody { age_weight: 1, cloud_weight: 1, seam_weight: 1, min_patch: 1 }
  scope = ScopeBody { region: [span(0, 2)], from: "2027-02-25", to: "2027-03-01", barred: ["a"] }
  draft = studio.draft(id_of(customer), settings, scope, [pin("b", 0)])
  _ = studio.redraft(draft, 1, settings, scope, [pin("b", 0)])
  _ = studio.withdraw("a", 1)
  studio.wait_for_repairs()

  Customer {
    people: [customer],
    staff: [logged_in("root"), studio.editor, studio.analyst],
    staff_only: ["/members/*", "/mosaics/*", "/editions/*"],
    refused: [
      (studio.analyst, "POST PUT DELETE /* except /mosaics/:id/scenes/* /join /login /logout"),
      (studio.editor, "POST PUT DELETE /members/*"),
    ],
    leavers: [(spare, spare.new_request("POST", "/logout", ""))],
  }
}

test "each route keeps customers apart" with scenarios {
  set_time_limit(5m)
  access_test.run(with_server, set_up_customer)
}

// This sends thousands of generated requests, and fails if one breaks a rule in state/rules.stet,
// causes a panic or gets a 500.
test "no sequence of requests breaks a rule" (seed: request_search.Seed) with scenarios {
  set_time_limit(5m)
  request_search.run(with_server, seed, set_up_customer)
}
