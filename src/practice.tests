import ./samples { first_friday, second_friday }

// Stands in for `add_routes` in the scenes of secrets. src/main.tests says why.
pub fn add_short_paths(edit router: http.Router<Text>) {
  router.read("GET /first-practice/:id", (caller: SignedIn<Text>, request: Request, id: Str) => {
    compare_wings(caller, request, first_friday, Lineup { wing_ids: [id] })
  })

  router.read("GET /second-practice/:id", (caller: SignedIn<Text>, request: Request, id: Str) => {
    compare_wings(caller, request, second_friday, Lineup { wing_ids: [id] })
  })

  router.read("GET /first-trial/:id", (caller: SignedIn<Text>, request: Request, id: Str) => {
    show_trial(caller, request, first_friday, id, 1)
  })

  router.read("GET /second-trial/:id", (caller: SignedIn<Text>, request: Request, id: Str) => {
    show_trial(caller, request, second_friday, id, 1)
  })
}
