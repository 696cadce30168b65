// The steps under "Try it" in README.md.
import test_tabs { css, open_tab }
import server/scenarios
import ./account { join_by_form }
import ./main { play }

test "a newcomer can follow README.md's example" with scenarios, test_tabs {
  play(() => {
    ann = open_tab("/")
    join_by_form(ann, "Ann")
    ann.click("Adopt a pet")
    ann.type("Name", "Biscuit")
    ann.click("Bring it home")
    doing = ann.texts(css(".diary .what strong"))[0]

    ann.click("Household")
    ann.type("Who is it for?", "Bo")
    ann.click("Make a link")
    ann.click("Copy the link for Bo")
    bo = open_tab("/{ann.value("Link for Bo").cut_last('/').1 else never}", browser: "private")
    join_by_form(bo, "Bo")
    bo.click("Accept the invitation")

    bo.type("Note", "Good cat")
    bo.click("Praise")

    ann.click("Home")
    expect ann.texts(css(".remark")) == ["Bo praised this: “Good cat”"]
    expect ann.texts(css(".habits .name"))[0] == doing
    expect ann.texts(css(".bar strong")) == ["60", "20", "20", "20", "20", "20"]
    expect ann.texts(css(".habits .legend li")) == ["Instinct", "Bo's praise"]
  })
}
