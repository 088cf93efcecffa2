#!/usr/bin/env -S python3 -B
"""Prints the example, a long leaf, the worked example and a week to come, and reads the sheets back."""
import os

from support import chromium, sheets
from support.sheets import A4, LETTER, sideways

with chromium.open_site(os.environ["SITE"]) as (tab, address):
    sheets.open_plan(tab, address)
    assert len(sheets.check(tab, A4, "The week of 7 June 2027")) == 6

    for name in ["Idris", "Wren", "Tobias"]:
        tab.click(f"{name} is away")
    printed = sheets.check(tab, A4, "The week of 7 June 2027")
    mabels = [sheet for sheet in printed if sheet.find("The round of Mabel")]
    assert [sheet.find("cans ×") != [] for sheet in mabels] == [True, True]
    assert sum(len(sheet.find("cans ×")) for sheet in mabels) == 33
    assert mabels[-1].find("33 trees, 149 cans 18,750 can-paces")

    # This is the README's worked example.
    sheets.open_plan(tab, address)
    for hours in [4, 5, 6]:
        tab.click("An hour more for Noor")
        tab.wait_for(f"""document.querySelector("[aria-label^='Noor’s hours']").value == {hours}""")
    for label in ["Deal the rounds", "Fountain Tap", "Make all 3 swaps"]:
        tab.click(label)
    tab.wait_for("document.querySelector('.loans')")
    printed = sheets.check(tab, A4, "The week of 7 June 2027")
    assert len(printed) == 6 and printed[3].find("10 trees, 43 cans 7,069 can-paces")

    sheets.open_plan(tab, address)
    tab.click("Add a booking")
    tab.wait_for("document.querySelector('dialog select')")
    tab.run("""{
        const subject = document.querySelector("dialog select");
        subject.selectedIndex = [...subject.options].findIndex(it => it.text == "Idris away");
        for (const name of ["input", "change"]) subject.dispatchEvent(new Event(name, { bubbles: true }));
    }""")
    tab.click("Book it")
    tab.click("Open the week of 14 June")
    for paper in [A4, LETTER]:
        printed = sheets.check(tab, sideways(paper), "The week of 14 June 2027, a week to come")
        assert any(sheet.find("Willow 26 lent to") for sheet in printed)
