// Scenes run the real main on a simulated network, disk and clock.
import test_tabs { css, open_tab }
import server/scenarios { wait }
import ./helpers/accounts { joined, sign_in_by_form }  // `joined` is for stet eval.
import ./helpers/screens { grid_in, square_at }

// Starts the server, with an admin and a simulated mail relay, and runs a scene.
pub fn play(scene: fn()) {
  settings: [Str] = [
    "ADMIN_EMAIL=admin@example.com",
    "ADMIN_PASSWORD=a-password",
    "SMTP={scenarios.mail_relay_address("smtp")}",
    "MAIL_FROM=app@example.com",
    "SITE_URL=https://app.example",
  ]

  scenarios.run(main, settings: settings, scene)
}

test "the example in README.md runs as shown" with scenarios, test_tabs {
  play(() => {
    tab = open_tab("/")
    sign_in_by_form(tab, "admin", "a-password")
    for control in ["Triggers", "Add a trigger"] { tab.click(control) }
    tab.type("Welsh", "dy")
    tab.type("English", "your")
    for control in ["masculine nouns", "Start from a pattern", "Soft", "Add trigger"] {
      tab.click(control)
    }

    for control in ["Vocabulary", "Add a word"] { tab.click(control) }
    for (welsh, english) in [("ci", "dog"), ("pen", "head")] {
      tab.type("Welsh", welsh)
      tab.type("English", english)
      tab.click("Add word")
    }

    for control in ["Practise", "Start practising", "No change", "No change"] {
      tab.click(control)
      wait(1s)
    }

    expect tab.texts(css(".marks .welsh")).sorted() == ["dy ben", "dy gi"]
    expect tab.texts(css(".finding h2, .finding p"))
      == ["It's the trigger “dy” (your)", "You slipped after it with two different letters."]

    tab.click("My grid")
    expect tab.texts(css(".spots .topic, .spots small"))
      == ["dy (your)", "1 slip · 3 right to clear"]
    expect grid_in(tab) == "Trigger All c p dy (your) 0/2 0/1 0/1 All triggers 0/2 0/1 0/1"
    tab.click(square_at("dy (your), c"))
    expect tab.texts(css("#square-list .given")) == ["Wrote ci"]
  })
}
