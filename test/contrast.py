#!/usr/bin/env python3
"""Checks that the inks show in a high-contrast theme, light or dark, where a browser replaces most
of a page's colors with its own."""
from rig import Player, chromium, server, wait_for

PAPER, CYAN, YELLOW, GREEN, BLACK = "#fffcf2", "#12b0e8", "#ffdd1f", "#17a24a", "#2b282b"
SQUARES = [column + row for row in "12345678" for column in "ABCDEFGH"]


def square(name):
    return f".squares [aria-label={name}]"


def choose(tab, label):
    """The page is drawn before its script has started, so this tries until it's heard."""
    tab.wait_for(".squares")
    wait_for(label, lambda: tab.run(f"""
        [...document.querySelectorAll("[role=tab]")].find(it => it.innerText == "{label}").click();
        document.querySelector(".squares").ariaLabel == "{label} plate"
    """))


def ink(tab, label, names):
    choose(tab, label)
    for name in names:
        tab.click(square(name))
        tab.wait_for(square(name) + "[aria-checked=true]")


def expect(found, expected):
    assert found == expected, f"\n   found {found}\nexpected {expected}"


def check_grid(tab, marks):
    """`marks` has the colors at the middle and the side of each square that isn't blank."""
    seen = zip(SQUARES, tab.colors_across(".squares button", [0.5, 0.2]), strict=True)
    expect({name: colors for name, colors in seen if colors != [PAPER, PAPER]}, marks)

    # The ring that shows the keyboard's focus is just outside its square.
    tab.run(f"document.querySelector('{square('E5')}').focus()")
    tab.press("ArrowRight")
    tab.wait_for(square("F5") + ":focus-visible")
    expect(tab.colors_across(square("F5"), [-0.03, 1.03]), [[BLACK, BLACK]])
    tab.run("document.activeElement.blur()")


def check_inking(tab, printer, game_id):
    tab.visit(printer, f"/games/{game_id}")
    ink(tab, "Yellow", ["A1", "B1", "C1"])
    ink(tab, "Cyan", ["A1", "B2"])
    dot = [YELLOW, PAPER]
    for scheme in ["light", "dark"]:
        tab.set_theme(scheme, is_forced=True)
        check_grid(tab, {"A1": [GREEN, GREEN], "B1": dot, "C1": dot, "B2": [CYAN, CYAN]})
        expect(tab.colors_across(".drops span", [0.5]).count([CYAN]), 13)
        expect(tab.colors_across(".overlap", [0.15, 0.5, 0.85])[1], [CYAN, GREEN, YELLOW])


def check_practice(tab, player):
    tab.visit(player, "/practice")
    choose(tab, "Black")
    tab.click(".practice header button")
    ink(tab, "Cyan", ["A1", "B2", "C3", "D4"])
    for scheme in ["light", "dark"]:
        tab.set_theme(scheme, is_forced=True)
        check_grid(tab, {name: [CYAN, CYAN] for name in ["A1", "B2", "C3", "D4"]})


with server(), chromium() as tab:
    # Bo guesses, Cy has cyan and yellow, and Ann has magenta and black.
    ann, bo, cy = Player("Ann"), Player("Bo"), Player("Cy")
    game_id = ann.call("games/create", title="Friday")
    for friend in [bo, cy]:
        friend.call("players/join", code=ann.call("games/show", game_id=game_id)["code"])
    ann.call("subjects/add", game_id=game_id, subject="parrot")
    ann.call("dealing/deal", game_id=game_id, number=1)

    tab.set_theme("light", is_forced=True)
    check_inking(tab, cy, game_id)
    check_practice(tab, cy)
