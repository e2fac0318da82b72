import ./helpers/samples { job, slot }

test "a slot suits a job from its first day through its last, in its specialty" {
  rust = job("rust", 2, 4, 1)
  expect slot("ada", ["go", "rust"], each(2, 3, 4), 1).suits(rust)
  expect not slot("ada", ["rust"], each(1, 5), 1).suits(rust)
  expect not slot("ada", ["go"], 3, 1).suits(rust)
}
