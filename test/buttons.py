#!/usr/bin/env python3
"""Checks that only a mouse's main button inks the grid. Stet's page tests can't drag with another."""
from rig import Player, chromium, server, square, wait_for


def shown(tab):
    return tab.run("[...document.querySelectorAll('.squares [aria-checked=true]')].map(it => it.ariaLabel)")


with server(), chromium() as tab:
    # Bo guesses, and Cy has cyan.
    ann, *friends = [Player(name) for name in ["Ann", "Bo", "Cy", "Di", "Ed"]]
    cy = friends[1]
    game_id = ann.call("games/create", title="Friday")
    for friend in friends:
        friend.call("players/join", code=ann.call("games/show", game_id=game_id)["code"])
    ann.call("dealing/deal", game_id=game_id, number=1)

    def saved():
        return cy.call("games/show", game_id=game_id)["latest"]["layers"][0]["plate"]

    def hears_keys():
        tab.run(f"document.querySelector('{square('E5')}').focus()")
        tab.press("ArrowRight")
        return tab.run("document.activeElement.ariaLabel") == "F5"

    # The page is drawn before its script has started, and until then no button would ink.
    tab.visit(cy, f"/games/{game_id}")
    tab.wait_for(".squares")
    wait_for("the page's script", hears_keys)

    top_row = [square(name) for name in ["A1", "B1", "C1"]]
    for button in ["right", "middle"]:
        tab.drag(top_row, button)
        tab.click(square("H8"), button)
        assert shown(tab) == [] and saved() == [], f"the {button} button inked {shown(tab)}"

    tab.drag(top_row)
    wait_for("the main button's drag to be saved", lambda: saved() == [0, 1, 2])
    assert shown(tab) == ["A1", "B1", "C1"], shown(tab)
