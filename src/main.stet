// The command that drives the tree. Its subcommands come once the tree can be saved.
fn main() {}
