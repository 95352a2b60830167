import test_tabs { css }
import server/scenarios { becomes_true, wait }
import ./dealing
import ./group { Group, five_friends, guest, refusal }
import ./main { play }
import ./screens { picture }
import ./wording { GuessText, Subject }

fn on_the_press() -> Group {
  group = five_friends()
  group.deal("a parrot")
  group.lock_all()
  group
}

test "the guesser sees only the plates that they've revealed, even afterwards" with scenarios {
  play(() => {
    group = on_the_press()
    flo = guest("Flo", group.shown().code)
    group.try_plate(:yellow, "banana")
    expect group.inks_seen_by(group.bo) == [:yellow] and group.inks_seen_by(flo) == [:yellow]
    expect group.round_for(group.bo).subject is none and group.round_for(flo).subject is none

    group.try_plate(:cyan, "Parrots")
    shown = group.round_for(group.bo)
    expect shown.stage == :scored and shown.points == 3 and shown.subject == "a parrot"
    expect group.inks_seen_by(group.bo) == [:cyan, :yellow] and group.inks_seen_by(flo) == Ink.all

    group.bo.send(Server.guessing.show_the_rest(group.id, 1))
    expect group.inks_seen_by(group.bo) == Ink.all and group.round_for(group.bo).points == 3
  })
}

// Each has a subject, a guess after one plate, and what it scores.
const phrases: [(Subject, GuessText, Int)] = [
  ("cup of tea", "cups of tea", 4),
  ("bunches of grapes", "A bunch of grapes", 4),
  ("loaf of bread", "loaves of bread", 4),
  ("mother-in-law", "mothers in law", 4),
  ("cat and dog", "cats and dogs", 4),
  ("ice cream", "icecreams", 4),
  ("news paper", "new paper", 4),
  ("cup of ice cream", "cups of ice-cream", 4),
  ("cup of ice cream", "cup of icecreams", 4),
  ("cup of ice cream", "cups of icecream", 0),
  ("hot pot", "hot spot", 0),
  ("a nail", "a snail", 0),
  ("man in the moon", "men in the moon", 0),
  ("cup of tea", "cups", 0),
  ("cup of tea", "tea cups", 0),
]

test "a plain plural is right wherever it is in the subject, and nothing looser is" with scenarios {
  play(() => {
    (subject, word, points) = each(phrases)
    group = five_friends()
    group.deal(subject)
    group.lock_all()
    group.try_plate(:cyan, word)
    expect group.shown().score.points == points
  })
}

test "a round that's scrapped on the press shows nobody a new plate" with scenarios {
  play(() => {
    group = on_the_press()
    flo = guest("Flo", group.shown().code)
    expect group.inks_seen_by(flo).is_empty()
    group.try_plate(:yellow, "banana")
    group.ann.send(Server.dealing.scrap(group.id, 1))
    expect refusal(() => group.bo.send(Server.guessing.show_the_rest(group.id, 1)))
      == "The host has scrapped that round."

    latecomer = guest("Gus", group.shown().code)
    for player in [copy group.bo, flo, latecomer] { expect group.inks_seen_by(player) == [:yellow] }
    expect group.inks_seen_by(group.cy) == Ink.all
  })
}

test "the guesser can't get ahead of the game" with scenarios {
  play(() => {
    group = five_friends()
    (id, bo) = (group.id, group.bo)
    group.deal("parrot")
    not_locked = "The printers haven't all locked their plates yet."
    expect refusal(() => bo.send(Server.guessing.show_plate(id, 1, :cyan))) == not_locked
    expect refusal(() => bo.send(Server.guessing.show_the_rest(id, 1))) == not_locked

    group.lock_all()
    no_plate = "Reveal a plate first. You get one guess for each."
    expect refusal(() => bo.send(Server.guessing.guess(id, 1, 0, "parrot"))) == no_plate
    bo.send(Server.guessing.show_plate(id, 1, :cyan))
    expect refusal(() => bo.send(Server.guessing.show_plate(id, 1, :black)))
      == "Guess or pass before you reveal another plate."
    expect refusal(() => bo.send(Server.guessing.show_the_rest(id, 1))) == "Finish guessing first."
    bo.send(Server.guessing.pass(id, 1, 1))
    expect refusal(() => bo.send(Server.guessing.guess(id, 1, 1, "parrot"))) == no_plate
    expect refusal(() => bo.send(Server.guessing.show_plate(id, 1, :cyan)))
      == "That plate is showing already."
  })
}

test "only the guesser reveals and guesses, and only a printer counts a guess" with scenarios {
  play(() => {
    group = on_the_press()
    (id, flo) = (group.id, guest("Flo", group.shown().code))
    group.try_plate(:cyan, "macaw")
    only_guesser = "Only this round's guesser can do that."
    for other in [copy group.ann, copy flo] {
      expect refusal(() => other.send(Server.guessing.show_plate(id, 1, :black))) == only_guesser
      expect refusal(() => other.send(Server.guessing.guess(id, 1, 1, "parrot"))) == only_guesser
      expect refusal(() => other.send(Server.guessing.pass(id, 1, 1))) == only_guesser
      expect refusal(() => other.send(Server.guessing.show_the_rest(id, 1))) == only_guesser
    }

    for other in [copy group.bo, flo] {
      expect not group.round_for(other).turns[0].may_count
      expect refusal(() => other.send(Server.guessing.count_guess(id, 1, 0)))
        == "Only this round's printers can do that."
    }

    group.di.send(Server.guessing.count_guess(id, 1, 0))
    expect group.round_for(group.bo).points == 4
    expect refusal(() => group.ann.send(Server.dealing.scrap(id, 1)))
      == "That round has been scored, so it stands."
  })
}

test "on the host's turn to guess, the subject is a surprise and theirs wait" with scenarios {
  play(() => {
    group = five_friends()
    for subject in ["newt", "yak", "emu", "gnu"] {
      group.deal(subject)
      group.lock_all()
      group.try_plate(:black, subject)
    }

    group.deal("okapi")
    hosts_view = group.round_for(group.ann)
    expect hosts_view.lineup.am_guesser and hosts_view.subject is none
    expect group.round_for(group.bo).subject is some(surprise) and surprise != "okapi"
    expect group.waiting(group.ann) == ["okapi"]
  })
}

// ## Through the page

test "the print builds up as the guesser reveals plates" with scenarios, test_tabs {
  play(() => {
    group = on_the_press()
    tab = group.bo.open_tab(group.address())
    expect picture(tab, ".round .paper").all(row => row == "........")
    tab.click("Reveal yellow")
    expect picture(tab, ".round .paper")[0] == "Y.YY..Y." and not tab.is_visible("Reveal cyan")
    tab.type("Your guess", "banana")
    tab.click("Guess")
    wait(1s)
    tab.click("Reveal magenta")
    expect picture(tab, ".round .paper")[0] == "rMYr.MY."
    wait(1s)
    tab.click("Pass")
    wait(1s)
    tab.click("Reveal cyan")
    expect picture(tab, ".round .paper")[0] == "wbgrCMY."
      and not tab.received_text().contains("parrot")

    tab.type("Your guess", "Parrot")
    tab.click("Guess")
    expect tab.is_visible("It was “a parrot”") and tab.texts(css(".points")) == ["2 points"]
    expect tab.is_visible("Bo got it from 3 plates.")
    expect tab.texts(css(".turns p")) == ["banana", "Passed", "Parrot Right", "from 4 plates"]
    for turn, ink in ["yellow", "magenta", "cyan", "none"] {
      expect tab.count(css(".turns li:nth-child({turn + 1}) .ink-{ink}")) == 1
    }

    expect picture(tab, ".viewer .plate.ink-yellow")[0] == "Y.YY..Y."
    expect tab.texts(css(".scoring .worth")) == ["2 points"]
    expect picture(tab, ".round .paper")[0] == "wbgrCMY."
    wait(1s)
    tab.click("Reveal the rest")
    expect picture(tab, ".round .paper")[0] == "jbgrCMYK" and not tab.is_visible("Reveal the rest")
  })
}

test "a guess that's too long or blank is refused, and doesn't cost the turn"
    with scenarios, test_tabs {
  play(() => {
    (group, owls) = (five_friends(), "🦉".repeat(40))
    group.deal(Subject.of(owls) else panic("that's short enough"))
    group.lock_all()
    tab = group.bo.open_tab(group.address())
    tab.click("Reveal cyan")
    for guess in ["{owls}🦉", " "] {
      tab.type("Your guess", guess)
      tab.click("Guess")
      expect tab.is_visible("Enter a guess of up to 40 characters.")
      expect group.round_for(group.bo).awaits_guess
      wait(1s)
    }

    tab.type("Your guess", owls)
    tab.click("Guess")
    expect tab.texts(css(".points")) == ["4 points"]
  })
}

test "the finished print is the same in any order, and a miss scores nothing"
    with scenarios, test_tabs {
  play(() => {
    group = on_the_press()
    order = each([Ink.cyan, :magenta, :yellow, :black], [Ink.black, :yellow, :cyan, :magenta])
    for ink in order { group.try_plate(ink, "kite") }
    tab = group.bo.open_tab(group.address())
    expect picture(tab, ".round .paper")[..2] == ["jbgrCMYK", "........"]
    expect tab.texts(css(".points")) == ["0 points"]
  })
}

test "a printer follows the guesses, and counts a near miss" with scenarios, test_tabs {
  play(() => {
    group = on_the_press()
    tab = group.di.open_tab(group.address())
    expect picture(tab, ".round .paper")[0] == "jbgrCMYK" and not tab.is_visible("Reveal cyan")
    expect picture(tab, ".plate.ink-magenta")[0] == "MM.M.M.."
    expect tab.texts(css(".rack .caption")) == ["Cy", "Di", "Ed", "Ann"]

    group.try_plate(:black, "fence")
    group.try_plate(:cyan, "macaw")
    expect becomes_true(1s, () => tab.is_visible("macaw"))
    wait(1s)
    tab.click("What Bo sees")
    expect picture(tab, ".round .paper")[0] == "pCC.C..K"
    tab.click("Count “macaw” for 3")
    expect tab.is_visible("The round will score 3 points.")
    tab.click("Yes, count it")
    expect tab.texts(css(".points")) == ["3 points"] and tab.is_visible("Close enough")
    expect not tab.is_visible("Reveal the rest")
  })
}
