{"notebook":{"readings":[{"id":"64a2e283-a5cb-4697-b4ff-e9c8d61e2077","author":"Reed","title":"","year":"","choices":{"skipped_lines":[],"approved_mends":[]}},{"id":"4c9fd070-ab57-4a10-bf08-795f5ac27681","author":"Sedge","title":"","year":"","choices":{"skipped_lines":[[3,true]],"approved_mends":[[14,"keep_hyphen"]]}},{"id":"c8924d7f-77ee-4531-a51e-98a63c7efae6","author":"Withy","title":"","year":"","choices":{"skipped_lines":[],"approved_mends":[]}}],"chapters":[],"quotes":[{"id":"ab1497c3-ab3e-4b4d-969b-657068921684","reading_id":"64a2e283-a5cb-4697-b4ff-e9c8d61e2077","clip":{"from":14,"to":21,"struck":[20],"insertions":[],"accepted":[]},"note":""},{"id":"0632cb74-8e96-416e-9531-d0c414f63933","reading_id":"4c9fd070-ab57-4a10-bf08-795f5ac27681","clip":{"from":7,"to":17,"struck":[9],"insertions":[{"before":17,"words":"early"}],"accepted":[9]},"note":""},{"id":"d31b0566-df40-4040-a767-798f9cdb449e","reading_id":"c8924d7f-77ee-4531-a51e-98a63c7efae6","clip":{"from":1,"to":6,"struck":[],"insertions":[],"accepted":[]},"note":""}],"negations":["not","n't","no","never","neither","nor","none","nobody","nothing","nowhere","cannot","without","hardly","scarcely","barely","rarely","seldom"],"style":"apa"},"texts":{"64a2e283-a5cb-4697-b4ff-e9c8d61e2077":"41 THE FENS\nRents rose.\n----------\n1 Darby disagrees.\n---\n42 THE FENS\nWages fell.\n---\n43 THE FENS\nGeese flew.","4c9fd070-ab57-4a10-bf08-795f5ac27681":"[p. 7]\nTurf burns.\n---\nIt smokes.\n[Page break]\nEels do not swim\n[p. 8]\nFEN LIFE\nup-\nstream in May.","c8924d7f-77ee-4531-a51e-98a63c7efae6":"Rents rose.\n42\n---\nWages fell.\n58\n---\nGeese flew.\n59"}}
