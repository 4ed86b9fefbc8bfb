// Follows "A first round" in README.md, press by press. If this has to change, so does that.
import test_tabs { BrowserTab, css, open_tab }
import server/scenarios
import ./helpers/tabs { join_by_form, seal_guess, settle }
import ./main { play }

with scenarios, test_tabs

fn follow(link: Str, name: Str) -> BrowserTab {
  tab = open_tab("/join/{link.cut_last('/').1 else panic("a link has a path")}", browser: name)
  join_by_form(tab, name)
  tab.click("Join the circle")
  tab
}

test "three friends play the first round as README.md shows it" {
  play(() => {
    ann = open_tab("/")
    ann.click("Create an account")
    join_by_form(ann, "Ann")
    ann.type("Circle name", "Sunday Sphinxes")
    ann.click("Start the circle")
    ann.click("Copy link")
    link = ann.copied() else panic("the link was copied")
    (bo, cy) = (follow(link, "Bo"), follow(link, "Cy"))
    settle()

    ann.type("The secret answer", "a towel")
    ann.type("The first line", "I hang around the bathroom.")
    ann.click("Lock it in")
    settle()
    seal_guess(bo, "sponge")
    seal_guess(cy, "mirror")
    settle()
    for voter in [copy bo, copy cy] {
      voter.click("That fits too")
      voter.click("Send my votes")
    }

    settle()
    ann.type("Your next line", "I get wetter as I dry.")
    ann.click("Post line 2")
    settle()
    seal_guess(bo, "towel")
    cy.click("Pass")
    settle()
    for tab in [ann, bo, cy] {
      expect tab.is_visible("Bo got it on line 2, so Ann earns 4 points.")
      expect tab.texts(css(".score-list .name, .total")) == ["Bo", "7", "Ann", "4", "Cy", "1"]
    }
  })
}
