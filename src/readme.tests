// README.md's example, click by click. If this changes, so must that.
import test_tabs { css, open_tab }
import server/scenarios { becomes_true, checkpoint, wait }
import ./helpers/accounts { mailed_code, sign_in_by_form }
import ./helpers/screens { figures, fill_lot, fill_sample, large_answer }
import ./main { play }

test "README.md's example leads to a cutoff, a tolerance and a lot's answer"
    with scenarios, test_tabs {
  play(() => {
    lab = open_tab("/")
    sign_in_by_form(lab, "admin", "a-password")
    lab.click("Add a customer")
    lab.type("Company name", "North")
    lab.click("Add")
    lab.click("North")

    lab.click("Record samples")
    fill_sample(lab, "S1|0.40|Navy||Blue")
    lab.click("Record")
    for (code, reading) in [("S2", "0.80"), ("S3", "1.20")] {
      wait(5s)
      lab.type("Code on the cloth", code)
      lab.type("Reading (ΔE)", reading)
      lab.click("Record")
    }

    lab.click("Close")
    since = checkpoint()
    lab.click("More")
    lab.click("Invite an inspector")
    lab.type("Their name", "Pat")
    lab.type("Their email", "pat@example.com")
    lab.click("Invite")

    pat = open_tab("/reset#{mailed_code("pat", since)}", browser: "private")
    pat.type("Password", "a-password")
    pat.click("Set password")
    pat.click("Sign in with it")
    sign_in_by_form(pat, "pat", "a-password")
    for button in ["Pass S1", "Pass S2", "Fail S3"] { pat.click(button) }
    expect becomes_true(15s, () => figures(lab) == "ΔE 0.80 | 3 of 3 | 3 | 0")
    expect lab.has_text(css(".alert"), "rests on few samples")

    lab.click("Adopt a tolerance")
    expect lab.value("New tolerance (ΔE)") == "0.80"
    lab.click("Adopt")
    expect lab.texts(css("#in-force strong")) == ["ΔE 0.80"]

    lab.click("Lots")
    lab.click("Check a lot")
    fill_lot(lab, "L1", "Blue", "0.95")
    lab.click("Check")
    expect large_answer(lab) == ["Hold", "L1 (Blue) reads ΔE 0.95. The tolerance is 0.80."]
    wait(5s)
    fill_lot(lab, "L2", "Blue", "0.80")
    lab.click("Check")
    expect large_answer(lab)[0] == "Ship"
  })
}
