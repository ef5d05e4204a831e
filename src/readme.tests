// README.md's example. If this test has to change, so does that.
import ./app { App }
import ./screen_fixtures { screen_after }

test "README's example runs as shown" {
  var state = App.new(29)
  expect screen_after("\rddddc", edit state).text().lines()[..22] == [
    `                                                   Stick ━━━━━━━━━━━━━━ 105`,
    `                                                   Fire  ━━━━━━━━━━━━━━ 175`,
    `                                                   Wood  __ __ __`,
    `                                                   Camp  1N 4W`,
    `                                                   Goats 0 home, 0 following`,
    `                , ,                                      7 astray`,
    `          ,   ,    , ,                             Wolf  quiet`,
    `        ,           , ,`,
    `                                                   Eyes, 1 of 2 (Tab: next)`,
    `         ,     ,/\     ,     ,                     > •• mid green  9S`,
    `           ,     ,      @/-<   ,                     •• mid green  9S 1E`,
    `                                                   1 goat 2 fox 3 deer 4 wolf`,
    `            -<  , ,`,
    `              ,    , ,  ,`,
    "",
    "",
    "",
    "",
    "",
    `                       [••••`,
    `                                                   Hill 29, turn 5`,
    ` Your long call carries over the hill.`,
  ]

  eyes = screen_after("x", edit state).panel_lines().filter(line => line.contains("••"))
  expect eyes == ["> •• mid green 9S 1E"]
  expect screen_after("1ssssss", edit state).lines()[21]
    == "A billy falls in behind you. You were right: it was a goat."
}
