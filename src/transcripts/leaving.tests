// Ending a job without mending the board.
import server/scenarios { CommandResult, run_command }
import ../main { with_tool }
import ./play { greeting }

test "leaving keeps the fault secret" with scenarios {
  input = each("", "quit\ngive up\n")
  farewell = "The board is still broken. Run with --job 7 to start on it again.\n"
  with_tool(() => {
    expect run_command("--job 7", input) == CommandResult { stdout: "{greeting(7)}\n{farewell}" }
  })
}

test "a mistake doesn't end the job, and giving up names the fault" with scenarios {
  with_tool(() => {
    expect run_command("--job 7", input: concat([[0xff, '\n'], "give up"])) == CommandResult {
      stdout: "{greeting(7)}\nThat isn't a command. Type `help` for the list.\n\n"
        + "The fault: data bit D3 is stuck high in U7, the tone latch.\n",
    }
  })
}
