"""What has to be true of the printed sheets."""
import json

from . import pdf

A4, LETTER = (8.27, 11.69), (8.5, 11)


def sideways(paper):
    return paper[::-1]


def open_plan(tab, address, plan=None):
    """With no plan, this opens the example."""
    tab.call("Page.navigate", url=address + "icon.svg")
    tab.run("localStorage.clear()")
    if plan:
        tab.run(f"localStorage.summer = {json.dumps(json.dumps(plan))}")
    tab.call("Page.navigate", url=address)
    tab.wait_for("document.querySelector('.leaf') && !document.querySelector('.alert')")


def print_sheets(tab, paper):
    tab.wait_for("!document.querySelector('.catching-up')")
    return pdf.read(tab.print(*paper))


def leaves_shown(tab):
    """Each gardener's name, and the lines of their leaf on the screen, with its total."""
    return tab.run("""[...document.querySelectorAll(".leaf")].map(leaf => [
        leaf.querySelector("h3").lastChild.textContent,
        [...leaf.querySelectorAll("li, .total")].map(line => [...line.children]
            .sort((a, b) => getComputedStyle(a).order - getComputedStyle(b).order)
            .map(part => part.textContent.trim())
            .join(" ")),
    ])""")


def faults_in_map(tab, sheets, week):
    marks = tab.run("[...document.querySelectorAll('.sapling')].map(it => it.textContent).join('')")
    for sheet in sheets:
        if sheet.find("Larkmere Park") and sheet.find(marks) and not sheet.cut:
            return [] if sheet.find(week) else ["The map's sheet doesn't give its week."]
    return ["No sheet has the whole map."]


def faults_in_leaf(name, lines, sheets, week):
    heading = f"The round of {name} {week}"
    faults = []
    for line in lines:
        places = [(sheet, box) for sheet in sheets for box in sheet.find(line)]
        if len(places) != 1:
            faults.append(f"“{line}” is printed whole {len(places)} times.")
            continue

        [(sheet, box)] = places
        if not sheet.find(heading):
            faults.append(f"“{line}” is on a sheet without “{heading}”.")

        # The dots that lead to a tree's figures, and its pin, are much shorter than the frame.
        rules = [it for it in sheet.lines if it.right - it.left + it.top - it.bottom > 40]
        if any(it.touches(box.grown(2)) for it in rules + sheet.find(heading)):
            faults.append(f"“{line}” isn't clear of the frame and the heading.")
    return faults


def check(tab, paper, week):
    """Prints the page, and fails if a sheet would mislead anyone. Returns the sheets."""
    sheets = print_sheets(tab, paper)
    faults = faults_in_map(tab, sheets, week)
    for name, lines in leaves_shown(tab):
        faults += faults_in_leaf(name, lines, sheets, week)

    first_leaf = next(at for at, sheet in enumerate(sheets) if sheet.find("The round of"))
    for number, sheet in list(enumerate(sheets, 1))[first_leaf:]:
        if len(sheet.find("The round of")) != 1 or not sheet.find(week):
            faults.append(f"Sheet {number} doesn't give one gardener and the week.")

    assert not faults, "\n".join([f"On paper of {paper} inches:", *faults])
    return sheets
