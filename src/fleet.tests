import ./samples

fn on_each_model(title: Str) -> List<Visibility> {
  fleet = samples.laptops()
  fleet.models.map(model => model.visibility(samples.entry_titled(fleet, title)))
}

test "each model has its own view of the same menus" {
  expect on_each_model("USB Boot") == [:shown, :hidden, :maybe_hidden]
  expect on_each_model("Show Logo") == [:shown, :grayed, :maybe_grayed]

  // The prototype has no network port, which settles it though network_stack is missing.
  expect on_each_model("PXE Boot") == [:shown, :hidden, :hidden]
}
