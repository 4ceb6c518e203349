import ./samples { first_friday, second_friday }

// Stands in for `add_routes` in the scenes of secrets. src/main.tests says why.
pub fn add_short_paths(edit router: http.Router<Text>) {
  router.read("GET /first-replay/:id", (caller: SignedIn<Text>, request: Request, id: Str) => {
    show(caller, request, first_friday, id)
  })

  router.read("GET /second-replay/:id", (caller: SignedIn<Text>, request: Request, id: Str) => {
    show(caller, request, second_friday, id)
  })
}
