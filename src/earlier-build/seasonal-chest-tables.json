{"release":"06649f877b8dd85a7229bc56b9f4a4c6","since":"2027-01-09T09:16:45.863Z","until":"2027-03-02T09:00:00.000Z","events":[],"tables":{"top":[{"weight":9,"gives":{"reward":"gold"}},{"weight":1,"gives":{"reward":"dragon"}}],"jack":[{"weight":1,"gives":{"reward":"dragon"}}]},"treasures":{"chest":{"table":"top","guarantee":{"rewards":["phoenix","dragon","yeti"],"after_misses":9,"table":"jack"}}},"odds":{"chest":{"guarantee":{"any_of":["phoenix","dragon","yeti"],"within_draws":10,"overall_percent":"15.353399%","expected_draws":"6.51"},"rewards":{"gold":{"ordinary_draw":{"fraction":"9/10","percent":"90%"},"guaranteed_draw":null,"overall_percent":"84.646601%","expected_draws":"1.11","longest_wait":null},"dragon":{"ordinary_draw":{"fraction":"1/10","percent":"10%"},"guaranteed_draw":{"fraction":"1/1","percent":"100%"},"overall_percent":"15.353399%","expected_draws":"6.51","longest_wait":10}}}}}