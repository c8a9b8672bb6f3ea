import test_tabs { BrowserTab, css, open_tab }
import server/scenarios { becomes_true }
import ./games { EditionDetails }
import ./main { play }
import ./helpers/accounts { joined, signed_in }
import ./helpers/results { act_on, get_confirmed, reported }
import ./helpers/scenes { add_build, add_edition, star_courier }

with scenarios, test_tabs

// Star Courier's three editions each have another status, and the unconfirmed reports would change
// two.
fn list_games() {
  (usa, author, ann) = (star_courier(9), signed_in("author"), joined("ann"))
  revised = add_edition(author, "Star Courier", :usa, "Rev 1")
  get_confirmed(ann, usa, [(8, :bad), (2, :good), (6, :bad)])
  get_confirmed(ann, revised, [(1, :bad), (4, :good)])
  get_confirmed(ann, add_edition(author, "Star Courier", :japan), [(3, :bad), (5, :bad)])
  moss_knight = EditionDetails { title: "moss knight", region: :europe, serial: "MK-07" }
  get_confirmed(ann, author.send(Server.games.add(moss_knight)), [(9, :good)])
  _ = reported(ann, add_edition(author, "Éclair Racer"), 9, :good)
  act_on(author, reported(ann, revised, 7, :bad), :reject)
}

fn names(tab: BrowserTab) -> List<Text> { tab.texts(css("td .game, td .edition-name")) }

test "a visitor sees each edition's own status, and the totals" {
  play(() => {
    list_games()
    tab = open_tab("/")
    expect tab.texts(css("td .game, td .edition-name, td .badge, td .evidence"))
        .chunks(4)
        .map(row => row.join(" | "))
      == [
        "Éclair Racer | USA | Untested | Nothing yet",
        "moss knight | Europe | Working | Runs on build 9",
        "Star Courier | USA | Regressed | Ran on build 2, but not on 6. Try 4 next",
        "Star Courier | USA, Rev 1 | Working | Runs on build 4",
        "Star Courier | Japan | Not working | Doesn't run on build 5",
      ]
    expect tab.texts(css(".total-label, .total strong"))
      == ["Working", "2", "Regressed", "1", "Not working", "1", "Untested", "1"]
    shares = Status.all.map(it => tab.attribute(css(".share-bar .is-{it.name}"), "style") else "")
    expect shares.map(style => style.contains("flex-grow: 2")) == [true, false, false, false]
    expect not tab.is_visible("Add a game")

    tab.visit("/?search=rev")
    tab.click("Star Courier")
    expect tab.attribute(css(".editions a:first-child span"), "aria-label") == "Regressed"
    expect tab.attribute(css(".editions a[aria-current] span"), "aria-label") == "Working"
  })
}

test "the list can be filtered, searched and sorted, and the totals stay" {
  play(() => {
    list_games()
    tab = open_tab("/")
    tab.click(css(".total.is-working"))
    expect names(tab) == ["moss knight", "Europe", "Star Courier", "USA, Rev 1"]
    expect tab.texts(css(".total strong")) == ["2", "1", "1", "1"]
    tab.visit("/?search=eclair")
    expect names(tab) == ["Éclair Racer", "USA"]
    tab.visit("/?filter=region:japan")
    expect names(tab) == ["Star Courier", "Japan"]
    tab.visit("/?search=mk-07")
    expect names(tab) == ["moss knight", "Europe"]
    tab.visit("/?sort=-region")
    expect tab.texts(css("td .edition-name")) == ["USA, Rev 1", "USA", "USA", "Japan", "Europe"]
    tab.visit("/?sort=status")
    expect tab.texts(css("td .badge"))
      == ["Working", "Working", "Regressed", "Not working", "Untested"]
  })
}

test "the author adds the first game, and a visitor's list follows its status" {
  play(() => {
    (visitor, author) = (open_tab("/", browser: "visitor"), signed_in("author"))
    expect visitor.is_visible("The author hasn't listed any games yet.")
    tab = author.open_tab("/")
    tab.click("Add a game")
    tab.type("Title", "Moss Knight")
    tab.click("Add to the list")
    expect becomes_true(15s, () => visitor.texts(css("td .badge")) == ["Untested"])

    add_build(author, 1)
    get_confirmed(joined("ann"), tab.address().cut_last('/').1 else "", [(1, :good)])
    expect becomes_true(15s, () => visitor.texts(css("td .badge")) == ["Working"])
  })
}
