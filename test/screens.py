"""A tour of every screen, for the scripts that check how they all look."""
from harness import Tab, gathered, lock_guesses, play_out, started


def every_screen(server, chromium, names):
    """Opens each screen in turn, and yields its name and its tab. The games' players have these names."""
    people = [server.joined(name) for name in names]
    host, guest = people[0], people[1]

    tab = Tab(chromium, None)
    tab.visit("/", "Sign in to play")
    yield "the welcome", tab
    tab.click(".sign-in > button")
    tab.wait_for_text("Join the crew")
    yield "joining", tab
    for path, heading in [("/forgot-password", "Forgot your password?"), ("/reset#code", "Choose a password")]:
        tab.visit(path, heading)
        yield path, tab

    code = gathered(people, pace="relaxed")
    tab = Tab(chromium, guest)
    tab.visit(f"/games/{code}", "to start.")
    yield "a guest's lobby", tab

    tab = Tab(chromium, host)
    for path, heading in [("/how-to-play", "Try it"), ("/account", "Sign out"), ("/nowhere", "Go to your games")]:
        tab.visit(path, heading)
        yield path, tab

    tab.visit(f"/games/{gathered(people)}", "Take as long as you like.")
    yield "a lobby with no clock", tab

    if len(people) < 4:
        host.call("lobby/add_computer", code=code)
    tab.visit(f"/games/{code}", "Deal rulers")
    yield "the host's lobby", tab
    tab.click(".taken button")
    tab.wait_for_text("Let them stay")
    yield "the question about removing", tab

    code = started(people, pace="relaxed")
    tab.visit(f"/games/{code}", " left")
    yield "a turn", tab
    tab.click("[aria-label='Point E']")
    tab.wait_for_text("Push E out")
    yield "a turn with a point picked", tab
    tab.click("main > .row button")
    tab.wait_for_text("Keep playing")
    yield "the question about resigning", tab

    # This gives "Yours" the longest line that it can be on, with an average of 1 11/12.
    code = started(people, ruler="one")
    host.call("turns/push", code=code, moves=0, push={"point": 0, "direction": "seaward"})
    tab.visit(f"/games/{code}", "While you wait")
    tab.click("[aria-label='Point A']")
    tab.wait_for_text("That would undo")
    yield "a rival's turn", tab
    host.call("turns/resign", code=code)
    tab.wait_for_text("You've forfeited.")
    yield "a forfeit", tab

    code = play_out(people, started(people))
    tab.visit(f"/games/{code}", "holds ruler")
    yield "the guessing with no clock", tab
    for person in people:
        lock_guesses(person, code)
    tab.visit(f"/games/{code}", "Play again")
    yield "the results", tab

    code = play_out(people, started(people, pace="relaxed"))
    tab.visit(f"/games/{code}", " left")
    yield "the guessing", tab
    lock_guesses(host, code)
    tab.visit(f"/games/{code}", "You guessed that")
    yield "locked guesses", tab
    for person in people[1:]:
        lock_guesses(person, code)
    guest.call("rematch/play_again", code=code)
    tab.visit(f"/games/{code}", "wants to play again.")
    yield "the results with a rematch", tab

    # That's enough past games for a second page.
    for _ in range(25):
        code = host.call("lobby/create", shore="smugglers_cove")
        host.call("lobby/add_computer", code=code)
        host.call("lobby/start", code=code, players=[seat["player"] for seat in host.board(code)["seats"]])
        host.call("lobby/call_off", code=code)
    tab.visit(f"/games/{code}", "This game was called off")
    yield "a game that's called off", tab
    tab.visit("/", " left")
    yield "the list of games", tab
    tab.send("Network.clearBrowserCookies")
    tab.click(".new-game .primary")
    tab.wait_for_text("Your session has ended.")
    yield "signing in again", tab
