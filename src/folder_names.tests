test "only a name that needs it is quoted" {
  expect edit_command("kids/sam") == "drill --dir kids/sam edit"
  expect edit_command("../Zoë_2.b-c") == "drill --dir ../Zoë_2.b-c edit"
  expect edit_command("O'Neil") == `drill --dir 'O'\''Neil' edit`
  expect edit_command("-x") == "drill --dir=-x edit"
}
