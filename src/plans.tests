import server/scenarios
import ./samples { dated_json, saw }
import ./scenes { submit, with_site }

with scenarios

test "plans are listed newest first, a page at a time, without their activities" {
  with_site(dated_json, (ann, site) => {
    for name in ["First", "Second", "Third"] {
      _ = submit(ann, site, [saw("A", "10:00", "12:00")], name)
    }

    page = ann.get("{site}/plans?limit=2")
    expect page.int_at("plans.size") == 2
    expect page.text_at("plans.0.name") == "Third" and page.text_at("plans.1.name") == "Second"
    rest = ann.get("{site}/plans?limit=2&from={page.text_at("next").percent_encode()}")
    expect rest.int_at("plans.size") == 1 and rest.text_at("plans.0.name") == "First"
    expect not rest.body.contains(`"next"`)
    expect not page.contains("activities") and not rest.contains("activities")

    for (limit, status) in [(200, 200), (0, 400), (201, 400)] {
      expect ann.get("{site}/plans?limit={limit}").status() == status
    }
  })
}
