// Covering a player's secrets up, for playing in one room.
import test_tabs { BrowserTab, css, role }
import server/scenarios { TestClient, becomes_true, wait }
import ./main { play, play_with_deals }
import ./helpers/boards { ruler_of }
import ./helpers/moves { locking_in, out, take_turn }
import ./helpers/people { joined, people_called, sign_in_by_form }
import ./helpers/stages { gathered, played_out, started, started_in_order }
import ./helpers/tabs { open_game, ruler_lines }

with scenarios, test_tabs

fn is_covered(tab: BrowserTab) -> Bool {
  tab.is_visible("Covered up")
    and tab.count(css(".secret strong, .holder, .marker.checked, .measured, .rival, .locked")) == 0
}

fn ruler_shown(tab: BrowserTab) -> Text { tab.texts(css(".secret strong")).join("") }

test "Cover lasts in all of a player's games, until they press Show or sign out" {
  play(() => {
    (ann, bo) = (joined("Ann"), joined("Bo"))
    code = started([ann, bo])
    var tab = open_game(ann, code)
    tab.click("Cover")
    tab.reload()
    expect is_covered(tab)
    tab.click("How to play")
    tab.back()
    expect is_covered(tab)
    tab.close()
    tab = open_game(ann, code)
    expect is_covered(tab)
    next = started([ann, bo])
    tab.visit("/games/{next}")
    expect is_covered(tab)

    tab.click("Show")
    tab.reload()
    expect ruler_shown(tab) == ruler_of(ann, next).title()

    tab.click("Cover")
    tab.click("Your account")
    tab.click("Sign out")
    sign_in_by_form(tab, "Bo", "a-password")
    tab.visit("/games/{next}")
    expect ruler_shown(tab) == ruler_of(bo, next).title()
  })
}

test "Cover hides the rulers in the list of games, until they press Show" {
  play(() => {
    (ann, bo) = (joined("Ann"), joined("Bo"))
    codes = [started([ann, bo]), started([ann, bo])]
    _ = gathered([ann, bo])
    (tab, home) = (open_game(ann, codes[0]), ann.open_tab("/"))
    uncovered = ruler_lines(home)
    expect uncovered.size == 2 and uncovered.all(line => line.starts_with("Ruler "))

    covered = List.filled(2, Text("Your ruler is covered up"))
    tab.click("Cover")
    expect becomes_true(1s, () => ruler_lines(home) == covered)
    home.reload()
    expect ruler_lines(home) == covered
    tab.click("Games")
    expect ruler_lines(tab) == covered

    tab.back()
    tab.click("Show")
    expect becomes_true(1s, () => ruler_lines(home) == uncovered)
  })
}

test "Cover hides a player's guesses and keeps them, and the results show in full" {
  play(() => {
    (ann, bo) = (joined("Ann"), joined("Bo"))
    code = played_out([ann, bo])
    (tab, anns, bos) = (open_game(ann, code), ruler_of(ann, code), ruler_of(bo, code))
    tab.click("Bo holds ruler {bos.stride}")
    tab.click("Cover")
    expect is_covered(tab) and tab.is_visible("Press Show to make your guesses.")
    tab.reload()
    expect is_covered(tab) and not tab.is_visible("Lock in guesses")
    tab.click("Show")
    expect tab.is_checked("Bo holds ruler {bos.stride}")

    tab.click("Lock in guesses")
    wait(1s)
    tab.click("Cover")
    expect is_covered(tab)
    bo.send(locking_in(bo, code))
    expect becomes_true(2s, () => tab.is_visible("Play again"))
    expect tab.texts(css(".tape.ruler-{anns.stride} .holder")) == ["Yours"]
    expect tab.texts(css(".tape.ruler-{bos.stride} .holder")) == ["Bo"]
    expect tab.texts(css(".guess")).has("Right: Bo: R{bos.stride}")
  })
}

test "Cover hides a player's guesses and keeps them on a device that can store nothing" {
  play(() => {
    (ann, bo) = (joined("Ann"), joined("Bo"))
    code = played_out([ann, bo])
    (tab, bos) = (open_game(ann, code), ruler_of(bo, code))
    tab.set_storage_full(true)
    tab.click("Bo holds ruler {bos.stride}")
    tab.click("Cover")
    expect is_covered(tab)
    tab.hide()
    wait(1m)
    tab.show()
    expect is_covered(tab)
    tab.click("Show")
    expect tab.is_checked("Bo holds ruler {bos.stride}")
    expect ruler_shown(tab) == ruler_of(ann, code).title()
  })
}

type Step =
  | cover
  | show
  | lay_own_ruler
  | choose_guess
  | lock_in
  | reload
  | look_at_the_rules
  | close_and_reopen
  | change_tabs

type Steps = List<Step> where it.size <= 8

// One device, with the same game open in two tabs. The player is at the first.
data Device { name: Text, code: Text, tabs: List<BrowserTab>, own: Int, guess: Int }

fn device_of(player: TestClient, name: Str, code: Str, guess: Int) -> Device {
  tabs = List.filled_by(2, _ => player.open_tab("/games/{code}", browser: name))
  Device { name, code, tabs, own: ruler_of(player, code).stride, guess }
}

// A step whose control isn't on the screen is skipped.
fn Device.take_step(edit self, player: TestClient, step: Step) {
  tab = copy @tabs[0]
  choice = role(:radio, "Ann holds ruler {@guess}")
  match step {
    :cover => if tab.is_visible("Cover") { tab.click("Cover") }
    :show => if tab.is_visible("Show") { tab.click("Show") }
    :lay_own_ruler => if tab.is_visible("Cover") { tab.click(css(".tape.ruler-{@own}")) }
    :choose_guess => if tab.is_visible(choice) { tab.click(choice) }
    :lock_in => if tab.is_visible(choice) and tab.is_checked(choice) {
      tab.click("Lock in guesses")
    }
    :reload => tab.reload()
    :look_at_the_rules => {
      tab.click("How to play")
      tab.back()
    }
    :close_and_reopen => {
      tab.close()
      @tabs[0] = player.open_tab("/games/{@code}", browser: @name)
    }
    :change_tabs => @tabs.swap(0, 1)
  }

  wait(1s)
}

// All the words and controls in each tab, and how many things have each ruler's color or are
// marked.
fn Device.looks(self) -> List<(Text, List<Int>)> {
  marks = [".ruler-1", ".ruler-2", ".ruler-3", ".ruler-4", ".checked", "path", ":checked"]
  @tabs.map(tab => (tab.screen().replace(@code, ""), marks.map(mark => tab.count(css(mark)))))
}

// The guest holds ruler 2 in the first game, and ruler 4 in the second.
const two_deals = [[1, 2, 3, 4], [1, 4, 3, 2]]

// Bo does the same things in two games that differ only in his ruler and his guess.
fn expect_cover_to_hide_everything(is_played_out: Bool, steps: [Step]) {
  play_with_deals(two_deals, first_seat: 1, () => {
    (ann, bo) = (joined("Ann"), joined("Bo"))
    codes =
      List.filled_by(2, _ => if is_played_out { played_out([ann, bo]) } else { started([ann, bo]) })
    var phone = device_of(bo, "phone", codes[0], 1), laptop = device_of(bo, "laptop", codes[1], 3)
    expect phone.own != laptop.own
    var wants_cover = false
    for step in steps.list() + [Step.cover] {
      phone.take_step(bo, step)
      laptop.take_step(bo, step)
      if step is :cover | :show { wants_cover = step is :cover }
      if wants_cover {
        expect phone.looks() == laptop.looks()
      } else {
        expect phone.tabs.all(tab => ruler_shown(tab) == "Ruler {phone.own}")
      }
    }
  })
}

test "a covered screen looks the same whatever the player holds and guesses" (
  is_played_out: Bool,
  steps: Steps,
) {
  set_time_limit(2m)
  expect_cover_to_hide_everything(is_played_out, steps)
}

// Drawn steps seldom get as far as locking in.
test "a covered screen looks the same at each stage of a guess, in every tab" {
  set_time_limit(2m)
  before: List<Step> = each([:lay_own_ruler], [:choose_guess], [:choose_guess, :lock_in])
  after: List<Step> = [:change_tabs, :cover, :reload, :look_at_the_rules, :close_and_reopen, :show]
  expect_cover_to_hide_everything(true, before + after)
}

// After G out, rulers 2 and 4 differ in their average and their place too.
test "a covered list of games looks the same whatever the player holds" {
  play_with_deals(two_deals, first_seat: 1, () => {
    ann = joined("Ann")
    var devices = List<Device>()
    for at, player in people_called(["Bo", "Bo"]) {
      (code, people) = started_in_order([ann, player])
      take_turn(people, code, out(6))
      var device = device_of(player, "device-{at}", code, 1)
      device.tabs[1].click("Games")
      device.take_step(player, :cover)
      device.tabs[0].click("Games")
      devices.push(device)
    }

    expect devices[0].own != devices[1].own and devices[0].looks() == devices[1].looks()
  })
}

// A phone freezes a tab that's in the background, and it may then hear nothing from the others.
test "a tab that was frozen when Cover was pressed is covered as it wakes" {
  play(() => {
    ann = joined("Ann")
    tab = open_game(ann, started([ann, joined("Bo")]))
    tab.hide()
    tab.store(:local, "cover", `{"is_on":true}`, is_heard: false)
    tab.show()
    expect is_covered(tab)
  })
}

test "a list of games that was frozen when Cover was pressed is covered as it wakes" {
  play(() => {
    ann = joined("Ann")
    _ = started([ann, joined("Bo")])
    tab = ann.open_tab("/")
    tab.hide()
    tab.store(:local, "cover", `{"is_on":true}`, is_heard: false)
    tab.show()
    expect ruler_lines(tab) == ["Your ruler is covered up"]
  })
}
