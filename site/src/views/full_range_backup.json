{"notebook":{"readings":[{"id":"64a2e283-a5cb-4697-b4ff-e9c8d61e2077","author":"Reed","title":"","year":"","choices":{"cutting":"merging","caution":"keen","picked_pages":[],"skipped_lines":[],"approved_mends":[],"finds_notes":true,"note_starts":[],"dropped_calls":[]}}],"chapters":[],"quotes":[{"id":"ab1497c3-ab3e-4b4d-969b-657068921684","reading_id":"64a2e283-a5cb-4697-b4ff-e9c8d61e2077","clip":{"from":1,"to":8,"struck":[3],"insertions":[],"accepted":[3],"accepted_wording":"Rents did … rise and wages fell."},"note":""}],"negations":["not","n't","no","never","neither","nor","none","nobody","nothing","nowhere","cannot","without","hardly","scarcely","barely","rarely","seldom"],"style":"mla"},"texts":{"64a2e283-a5cb-4697-b4ff-e9c8d61e2077":"[p. 241]\nRents did not rise and\n[p. 242]\nwages fell."}}