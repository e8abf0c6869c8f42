import server/scenarios
import ./samples { dated_json }
import ./scenes { sign_up, with_site }

with scenarios

test "an officer takes on someone else who has an account, once, and dismisses only a foreman" {
  with_site(dated_json, (ann, site) => {
    herself = ann.put("{site}/foremen/ann", "")
    expect herself.status() == 409 and herself.text_at("error") == "is_officer"
    expect ann.put("{site}/foremen/nobody", "").status() == 404

    _ = sign_up("bob")
    expect ann.delete("{site}/foremen/bob").status() == 404
    for _ in 0..2 { expect ann.put("{site}/foremen/bob", "").status() == 204 }
    expect ann.get("{site}/foremen").json_at("foremen") == `["bob"]`
  })
}
