// The circuits that the scenes start from.
import ../main { second_token, tour_token, with_server }
import ./client { commit, send }

// Starts the server, and saves these updates at the circuit "tour". The connections "official" and
// "colleague" are signed in to it, and "fan" is a visitor.
pub fn with_circuit(updates: Str, scenario: fn()) {
  with_server(() => {
    expect send("official", "USE tour {tour_token}") == "OK"
    expect send("colleague", "USE tour {second_token}") == "OK"
    commit("official", updates)
    expect send("fan", "USE tour") == "OK"
    scenario()
  })
}

const eight_players = """
  SETTINGS 2 365
  GRADE open 1:100 2:80 3:60 5:40 9:0
  PLAYER ana bea cat dee eva fay gia hal
  """

// A circuit with no tournaments, whose best two results of a year count.
pub fn with_tour(scenario: fn()) { with_circuit(eight_players, scenario) }

// Adds two tournaments that have been played, and "rome", whose list is then:
//
//     main        ana bea 360
//     main        cat dee 300
//     qualifying  eva fay 220
//     reserve     gia hal 80
pub fn with_season(scenario: fn()) {
  with_tour(() => {
    commit(
      "official",
      """
        TOURNAMENT doha open 2026-02-10 2026-03-01 2 1
        FINISH doha ana bea 1
        FINISH doha cat eva 2
        FINISH doha dee fay 3
        FINISH doha gia hal 5
        TOURNAMENT oslo open 2026-04-10 2026-05-01 2 1
        FINISH oslo eva fay 5
        FINISH oslo dee ana 1
        FINISH oslo bea cat 3
        TOURNAMENT rome open 2026-06-10 2026-07-01 2 1
        ENTER rome hal gia
        ENTER rome eva fay
        ENTER rome cat dee
        ENTER rome ana bea
        """,
    )
    scenario()
  })
}

pub const rome_list = """
  * 1 ana bea 360
  * 2 cat dee 300
  OK total=2
  * 3 eva fay 220
  OK total=1
  * 4 gia hal 80
  OK total=1
  """

// Five pairs are entered at "rome", which has two places in each section, and two of them are tied.
// Kim and lou have 60 points each and zoe has none, and those three aren't entered.
//
//     main        ana bea 200
//     main        cat dee 120
//     qualifying  eva fay 120
//     qualifying  gia hal 80
//     reserve     ida joy 0
pub const five_pairs = """
  SETTINGS 4 365
  GRADE open 1:100 2:80 3:60 5:40
  PLAYER ana bea cat dee eva fay gia hal ida joy kim lou zoe
  TOURNAMENT doha open 2026-02-10 2026-03-01 16 8
  FINISH doha ana bea 1
  FINISH doha cat dee 3
  FINISH doha eva fay 3
  FINISH doha kim lou 3
  FINISH doha gia hal 5
  TOURNAMENT rome open 2026-06-10 2026-07-01 2 2
  ENTER rome ana bea
  ENTER rome cat dee
  ENTER rome eva fay
  ENTER rome gia hal
  ENTER rome ida joy
  """

pub fn with_five_pairs(scenario: fn()) { with_circuit(five_pairs, scenario) }

pub const last_pair_is_wild = "HOLD rome 1 0\nGRANT rome ida joy main"

pub const cut_qualifying = "AMEND rome open 2026-06-10 2026-07-01 2 1"
