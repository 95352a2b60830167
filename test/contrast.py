#!/usr/bin/env python3
"""Checks that the inks show in a high-contrast theme, light or dark, where a browser replaces most
of a page's colors with its own."""
import re
from pathlib import Path

from rig import Player, chromium, server, square, wait_for

PAPER, CYAN, YELLOW, GREEN, BLACK = "#fffcf2", "#12b0e8", "#ffdd1f", "#17a24a", "#2b282b"
INKS = ["cyan", "magenta", "yellow", "black"]
MIXES = re.findall(r'"#(\w{6})"', (Path(__file__).parent.parent / "share/inks.stet").read_text())
SQUARES = [column + row for row in "12345678" for column in "ABCDEFGH"]


def choose(tab, label):
    """The page is drawn before its script has started, so this tries until it's heard."""
    tab.wait_for(".squares")
    wait_for(label, lambda: tab.run(f"""
        [...document.querySelectorAll("[role=tab]")].find(it => it.innerText == "{label}").click();
        document.querySelector(".squares").ariaLabel == "{label} plate"
    """))


def ink(tab, label, names):
    choose(tab, label)
    for name in names:
        tab.click(square(name))
        tab.wait_for(square(name) + "[aria-checked=true]")


def expect(found, expected):
    assert found == expected, f"\n   found {found}\nexpected {expected}"


def check_grid(tab, marks):
    """`marks` has the colors at the middle and the side of each square that isn't blank."""
    seen = zip(SQUARES, tab.colors_across(".squares button", [0.5, 0.2]), strict=True)
    expect({name: colors for name, colors in seen if colors != [PAPER, PAPER]}, marks)

    # The ring that shows the keyboard's focus is just outside its square.
    tab.run(f"document.querySelector('{square('E5')}').focus()")
    tab.press("ArrowRight")
    tab.wait_for(square("F5") + ":focus-visible")
    expect(tab.colors_across(square("F5"), [-0.03, 1.03]), [[BLACK, BLACK]])
    tab.run("document.activeElement.blur()")


def check_inking(tab, printer, game_id):
    tab.visit(printer, f"/games/{game_id}")
    ink(tab, "Yellow", ["A1", "B1", "C1"])
    ink(tab, "Cyan", ["A1", "B2"])

    def saved():
        return [it["plate"] for it in printer.call("games/show", game_id=game_id)["latest"]["layers"]]

    wait_for("the strokes to be saved", lambda: saved() == [[0, 9], [0, 1, 2]])
    dot = [YELLOW, PAPER]
    for scheme in ["light", "dark"]:
        tab.set_theme(scheme, is_forced=True)
        check_grid(tab, {"A1": [GREEN, GREEN], "B1": dot, "C1": dot, "B2": [CYAN, CYAN]})
        expect(tab.colors_across(".drops span", [0.5]).count([CYAN]), 13)
        expect(tab.colors_across(".overlap", [0.15, 0.5, 0.85])[1], [CYAN, GREEN, YELLOW])


def check_practice(tab, player):
    tab.visit(player, "/practice")
    choose(tab, "Black")
    tab.click(".practice header button")
    ink(tab, "Cyan", ["A1", "B2", "C3", "D4"])
    for scheme in ["light", "dark"]:
        tab.set_theme(scheme, is_forced=True)
        check_grid(tab, {name: [CYAN, CYAN] for name in ["A1", "B2", "C3", "D4"]})


def colors_of_everything(tab):
    return tab.run("""[...document.querySelectorAll("body *")].map(it => {
        const { backgroundColor, color } = getComputedStyle(it);
        return [it.tagName + " " + it.getAttribute("class"), backgroundColor, color];
    })""")


def check_screen(tab, player, path, landmark):
    """Whatever has the color of an ink, a mix or the paper keeps it, and so do the words on it."""
    tab.visit(player, path)
    tab.wait_for(landmark)
    mixes = ["rgb({}, {}, {})".format(*bytes.fromhex(it)) for it in MIXES]
    for scheme in ["light", "dark"]:
        tab.set_theme(scheme, is_forced=False)
        usual = [it for it in colors_of_everything(tab) if it[1] in mixes]
        tab.set_theme(scheme, is_forced=True)
        forced = colors_of_everything(tab)
        assert usual, f"there's no ink or paper at {path}"
        expect(sorted({it[0] for it in usual if forced.count(it) < usual.count(it)}), [])


def check_every_stage(tab, ann, bo, cy, game_id):
    di = Player("Di")  # She watches, and Ann is offered her as a stand-in.
    di.call("players/join", code=ann.call("games/show", game_id=game_id)["code"])

    def check_game(landmark):
        for player in [ann, bo, cy, di]:
            check_screen(tab, player, f"/games/{game_id}", landmark)

    first = {"game_id": game_id, "number": 1}
    check_game(".lineup")
    for printer, name in zip([cy, ann, cy, ann], INKS):
        printer.call("printing/lock", **first, ink=name, plate=[0, 1 + INKS.index(name)], hand_overs_seen=0)
    bo.call("guessing/show_plate", **first, ink="cyan")
    bo.call("guessing/pass", **first, plates_seen=1)
    check_game(".turns")
    bo.call("guessing/show_plate", **first, ink="black")
    bo.call("guessing/guess", **first, plates_seen=2, text="parrot")
    check_game(".gallery")
    check_screen(tab, cy, "/", ".games")
    check_screen(tab, cy, "/practice", ".squares")
    check_screen(tab, None, "/", ".welcome")


with server(), chromium() as tab:
    # Bo guesses, Cy has cyan and yellow, and Ann has magenta and black.
    ann, bo, cy = Player("Ann"), Player("Bo"), Player("Cy")
    game_id = ann.call("games/create", title="Friday")
    for friend in [bo, cy]:
        friend.call("players/join", code=ann.call("games/show", game_id=game_id)["code"])
    ann.call("subjects/add", game_id=game_id, subject="parrot")
    ann.call("dealing/deal", game_id=game_id, number=1)

    tab.set_theme("light", is_forced=True)
    check_inking(tab, cy, game_id)
    check_practice(tab, cy)
    check_every_stage(tab, ann, bo, cy, game_id)
