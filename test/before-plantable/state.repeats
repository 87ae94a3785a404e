dφ©βε±±!|hό―‡Tύτ….wÒ' Όώ<ϊ›½Ι