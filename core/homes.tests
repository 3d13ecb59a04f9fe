import ./paths

// Builds a layer from paths and nodes.
fn layer(nodes: [(Text, Node<Int>)]) -> Frozen<Node<Int>> {
  var root: Node<Int> = tree.empty_branch(:merged)
  for (path, node) in nodes { root.write(paths.parse(path), node) }
  Frozen.of(root)
}

fn pointer(source: Str) -> Node<Int> { tree.empty_branch(:moved(paths.parse(source))) }

fn base() -> Frozen<Node<Int>> { layer([("a/b/c", :value(1))]) }

fn homes_of(layers: [Frozen<Node<Int>>]) -> Text {
  var ids = PathIds.new()
  homes = find(layers, edit ids)
  homes
    .map((path, home) => "{ids.names(path).join("/")}={ids.names(home).join("/")}")
    .sorted()
    .join(" ")
}

test "a home is found through each layer's pointers" {
  renamed = layer([("a", :whiteout), ("x", pointer("a"))])
  expect homes_of([base(), renamed]) == "x/b=a/b x=a"
  expect homes_of([base(), renamed, layer([("x/new/c", :value(2)), ("y", pointer("x/b"))])])
    == "x/b=a/b x/new=x/new x=a y=a/b"
}

test "a seal, a whiteout or a value ends the merge" {
  copied = layer([("x", pointer("a"))])
  cut: Node<Int> = each(tree.empty_branch(:sealed), :whiteout, :value(2))
  expect homes_of([base(), copied, layer([("x", cut)]), layer([("x/b/c", :value(3))])])
    == "a/b=a/b a=a x/b=x/b x=x"
}

test "a pointer to no branch is its own home" {
  expect homes_of([base(), layer([("x", pointer(each("gone", "a/b/c")))])]) == "a/b=a/b a=a x=x"
  expect homes_of([layer([("x", pointer(""))])]) == "x=x"
}

test "a pointer may be the root, or lead to it" {
  expect homes_of([base(), layer([("", pointer("a"))])]) == "b=a/b"
  expect homes_of([base(), layer([("a", pointer(""))])]) == "a/a/b=a/b a/a=a a="
}
