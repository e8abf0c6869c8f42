import server/scenarios
import ./samples { dated_json, permit_json }
import ./scenes { hire, send_login, sign_up, site_json, with_site }

with scenarios

test "an officer takes on someone else who has an account, once, and dismisses only a foreman" {
  with_site(dated_json, (ann, site) => {
    herself = ann.put("{site}/foremen/ann", "")
    expect herself.status() == 409 and herself.text_at("error") == "is_officer"
    expect ann.put("{site}/foremen/nobody", "").status() == 404

    _ = sign_up("bob")
    expect ann.delete("{site}/foremen/bob").status() == 404
    for _ in 0..2 { expect ann.put("{site}/foremen/bob", "").status() == 204 }
    expect ann.get("{site}/foremen").json_at("foremen") == `["bob"]`
  })
}

test "a foreman reads the permit until dismissed, and can't change it" {
  with_site(permit_json, (ann, site) => {
    (fai, gus) = (hire(ann, site, "fai"), hire(ann, site, "gus"))
    expect fai.get("/sites").text_at("sites.0.role") == "foreman"
    expect fai.get(site).status() == 200
    expect fai.put(site, site_json("Mine")).status() == 403
    expect fai.delete(site).status() == 403
    expect fai.delete("{site}/foremen/gus").status() == 403

    expect ann.delete("{site}/foremen/fai").status() == 204
    expect fai.get(site).status() == 404
    expect ann.get("{site}/foremen").text_at("foremen.0") == "gus"
    expect gus.delete("{site}/foremen/gus").status() == 204
    expect ann.get("{site}/foremen").int_at("foremen.size") == 0
  })
}

test "whoever can sign up can be taken on and dismissed, by the name that they gave" {
  set_time_limit(120s)
  with_site(permit_json, (ann, site) => {
    marks = List.filled_by(95, at => "{Char(u8(32 + at))}").filter(mark => not mark[0].is_letter())
    names = marks.flat_map(mark => ["{mark}fai", "f{mark}ai", "fai{mark}"])
    joined = (names + ["陳大文", "..", "%2F", "fai@pier.hk"]).filter(
      name => send_login("/join", name).status() == 200
    )
    expect joined.has("陳大文") and joined.has("f ai")
    for name in joined {
      foreman = "{site}/foremen/{name.percent_encode()}"
      expect (name, ann.put(foreman, "").status()) == (name, 204)
      expect ann.get("{site}/foremen").text_at("foremen.0") == name
      expect ann.delete(foreman).status() == 204
    }
  })
}
