// How a faulty picture is drawn.
import server/scenarios { run_command }
import ../main { with_tool }
import ./play { check_job }

// Counts the pixels that are drawn in this one of the terminal's colors.
fn pixels_in(screen: Str, code: Int) -> Int {
  screen.split('\u{1b}').list().sum(piece => {
    halves = Int(piece.starts_with("[38;5;{code};")) + Int(piece.contains(";48;5;{code}m"))
    halves * piece.count("▀")
  })
}

test "a difference that's only navy on black is drawn in terminal color 19" with scenarios {
  (number, navy_pixels) = each((581, 64), (378, 1132))
  with_tool(() => {
    screen = run_command("--job {number} --style color", input: "frame sprites\n").stdout
    expect screen.contains("Differs from a good board. 2 candidates are left.\n")
    expect pixels_in(screen, 19) == navy_pixels
    expect pixels_in(screen, 17) == 0
  })
}

test "a plain picture shows navy on black as dots" with scenarios {
  check_job("--job 581 --style plain", ["frame sprites", "suspects"], """
    [frame sprites, on your board]
      |                                                                |
      | .  %%%%%%%% .   .  &&&&&&&& .   .  @@@@@@@@ .   .  xxxxxxxx .  |
      |    %%   %%%        &&& &&&&        @@   @@@        xx   xxx    |
      |    %% % %%%        &&  &&&&        @@@@ @@@        xxxx xxx    |
      |    %% % %%%        &&& &&&&        @@   @@@        xxx  xxx    |
      |    %% % %%%        &&& &&&&        @@ @@@@@        xxxx xxx    |
      | .  %%   %%% .   .  &&   &&& .   .  @@   @@@ .   .  xx   xxx .  |
      |    %%%%%%%%        &&&&&&&&        @@@@@@@@        xxxxxxxx    |
      |                                                                |
      |                                                                |
      |                                                                |
      | .  oooooooo .   .  ~~~~~~~~ .   .  ******** .   .  $$$$$$$$ .  |
      |    oo o ooo        ~~   ~~~        **   ***        $$   $$$    |
      |    oo o ooo        ~~ ~~~~~        ** *****        $$$$ $$$    |
      |    oo   ooo        ~~   ~~~        **   ***        $$$$ $$$    |
      |    oooo ooo        ~~~~ ~~~        ** * ***        $$$$ $$$    |
      | .  oooo ooo .   .  ~~   ~~~ .   .  **   *** .   .  $$$$ $$$ .  |
      |    oooooooo        ~~~~~~~~        ********        $$$$$$$$    |
      |                                                                |
      |                                                                |
      |                                                                |
      | .  %%%%%%%% .   .  &&&&&&&& .   .  @@@@@@@@ .   .  xxxxxxxx .  |
      |    %%   %%%        &&   &&&        @@@ @@@@        xx  xxxx    |
      |    %% % %%%        && & &&&        @@ @ @@@        xx x xxx    |
      |    %%   %%%        &&   &&&        @@   @@@        xx  xxxx    |
      |    %% % %%%        &&&& &&&        @@ @ @@@        xx x xxx    |
      | .  %%   %%% .   .  &&   &&& .   .  @@ @ @@@ .   .  xx  xxxx .  |
      |    %%%%%%%%        &&&&&&&&        @@@@@@@@        xxxxxxxx    |
      |                                                                |
      |                                                                |
      |                                                                |
      | .  oooooooo .   .  ~~~~~~~~ .   .  ******** .   .  $$$$$$$$ .  |
      |    ooo  ooo        ~~  ~~~~        **   ***        $$   $$$    |
      |    oo ooooo        ~~ ~ ~~~        ** *****        $$ $$$$$    |
      |    oo ooooo        ~~ ~ ~~~        **  ****        $$  $$$$    |
      |    oo ooooo        ~~ ~ ~~~        ** *****        $$ $$$$$    |
      | .  ooo  ooo .   .  ~~  ~~~~ .   .  **   *** .   .  $$ $$$$$ .  |
      |    oooooooo        ~~~~~~~~        ********        $$$$$$$$    |
      |                                                                |
      |                                                                |
    Differs from a good board. 2 candidates are left.

    2 candidates are left.
      U2 tile RAM      U2 D0 high
      U3 tile latch    U3 D0 high

    The board is still broken. Run with --job 581 to start on it again.
    """)
}
